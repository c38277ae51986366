// What a run leaves for the next one: its unconfirmed moves, which the controller may not know of
// yet, and the steps that bring its parked points home.
import io
import json { Json }
import ./airspace { Airspace, Move }
import ./planning { Step }
import ./site { Channel, Direction, PointId, Site }

// Points are saved by name, since the site file may be edited between runs.
data SavedMove { point: Text, from: Channel, to: Channel, revision: Int }
data SavedStep { point: Text, to: Channel }

// Each direction has its own script, so that a run in one doesn't lose the other's way home.
data Saved {
  unconfirmed: List<SavedMove> = [],
  script: List<SavedStep> = [],
  roll_back_script: List<SavedStep>? = none,
}

Saved is Json { is_saved = true }

fn Saved.script_for(self, direction: Direction) -> [SavedStep] {
  if direction is :forward { return @script }
  if @roll_back_script is some(steps) { steps } else { [] }
}

pub data Unusable { message: Text }

// While a Journal is open, no other run can use its folder.
pub type Journal {
  path: Path,
  _lock: io.Lock,
  earlier: Saved = Saved {},  // what the last run left
  saved: Saved? = none,
}

pub data Leftovers { moves: Map<PointId, Move>, script: List<Step> }

pub fn Journal.open(folder: Path) -> Journal {
  io.make_folders(folder) catch e { fail Unusable { message: "{e}" } }
  lock = io.lock("{folder}/", 0s) catch e {
    fail Unusable {
      message: if e.reason is :busy { "another run is using the state folder" } else { "{e}" },
    }
  }

  Journal { path: "{folder}/journal.json", _lock: lock }
}

pub fn Journal.leftovers(edit self, hotel: Site) -> Leftovers {
  claim if succeeds {
    any read(path) returned saved { path == @path and identical(result, restore(saved, hotel)) }
  }

  saved = read(@path) catch e { fail Unusable { message: "can't read the journal: {e}" } }
  @earlier = saved
  restore(saved, hotel)
}

spec fn is_entry_for(entry: SavedMove, name: Text, move: Move) -> Bool {
  entry == SavedMove { point: name, from: move.from, to: move.to, revision: move.revision }
}

fn restore(saved: Saved, hotel: Site) -> Leftovers {
  claim if succeeds {
    every entry in saved.unconfirmed {
      any id, point in hotel.points {
        result.moves.get(id) is some(move) and is_entry_for(entry, point.name, move)
      }
    }
  }

  var ids = Map<Text, PointId>(), moves = Map<PointId, Move>()
  for id, point in hotel.points {
    invariant every name, known in ids { known < id and hotel.points[known].name == name }

    ids[point.name] = id
  }

  for at, move in saved.unconfirmed {
    invariant every entry in saved.unconfirmed[..at] {
      ids.get(entry.point) is some(known)
        and moves.get(known) is some(kept)
        and is_entry_for(entry, entry.point, kept)
    }

    id = ids.get(move.point) else fail Unusable {
      message: "the journal has an unconfirmed move of {move.point}, which isn't in the site file",
    }

    if moves.has(id) {
      fail Unusable { message: "the journal has two moves of {move.point}" }
    }

    moves[id] = Move { from: move.from, to: move.to, revision: move.revision }
  }

  // The script is only a proposal, which the schedule tries before it relies on it.
  script = saved.script_for(hotel.direction)
    .filter_map(step => Step { point: try ids.get(step.point), to: step.to })
  Leftovers { moves, script }
}

fn read(path: Path) -> Saved {
  // Only a journal that's missing counts as empty.
  claim if succeeds {
    io.read failed io.Error { reason: :missing, .. } or any io.read(from, _) returned contents {
      from == path and result == json.decode_saved<Saved>(contents)
    }
  }

  contents = io.read(path) catch io.Error { reason: :missing, .. } { return Saved {} }
  json.decode_saved<Saved>(contents)
}

fn Saved.new(air: Airspace, script: [Step], earlier: Saved) -> Saved {
  claim every id, state in air.states {
    if state.stage is :unconfirmed(move) {
      any entry in result.unconfirmed { is_entry_for(entry, air.hotel.points[id].name, move) }
    }
  }

  steps = script.map(step => SavedStep { point: air.hotel.points[step.point].name, to: step.to })
  var saved = match air.hotel.direction {
    :forward => Saved { script: steps, roll_back_script: earlier.roll_back_script }
    :back => Saved { script: earlier.script, roll_back_script: steps }
  }

  for id, state in air.states {
    :unconfirmed(move) = state.stage else continue
    point = air.hotel.points[id].name
    saved.unconfirmed.push(SavedMove {
      point,
      from: move.from,
      to: move.to,
      revision: move.revision,
    })
  }

  saved
}

// **Both channels, on the next night.** An unconfirmed move comes back whole, for the point of the
// same name, however the site file has been edited and in either direction. Otherwise that run
// doesn't start.
pub proof fn no_move_is_forgotten(air: Airspace, script: [Step], earlier: Saved, next_hotel: Site) {
  claim if Saved.new(air, script, earlier) returns saved
      and restore(saved, next_hotel) returns leftovers {
    every id, state in air.states {
      if state.stage is :unconfirmed(move) {
        any next_id, point in next_hotel.points {
          point.name == air.hotel.points[id].name and leftovers.moves.get(next_id) == move
        }
      }
    }
  }
}

// Once this returns, the moves and the script will survive a power cut.
pub fn Journal.record(edit self, air: Airspace, script: [Step]) {
  claim if succeeds { @saved == Saved.new(air, script, @earlier) } else { @saved is none }
  claim if succeeds and @saved != old @saved and @saved is some(saved) {
    any io.save(path, contents, _) returned _ { path == @path and json.spells(contents, saved) }
  }

  latest = Saved.new(air, script, @earlier)
  if @saved == latest { return }
  @saved = none  // A save that fails may have replaced the file.
  io.save(@path, json.encode(latest))
  @saved = latest
}
