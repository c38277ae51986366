// What a run leaves for the next one: its unconfirmed moves, which the controller may not know of
// yet, and the steps that bring its parked points home.
import io
import json { Json }
import ./airspace { Airspace, Move }
import ./planner { Step }
import ./site { Channel, PointId, Site }

// Points are saved by name, since the site file may be edited between runs.
data SavedMove { point: Text, from: Channel, to: Channel, revision: Int }
data SavedStep { point: Text, to: Channel }
data Saved { unconfirmed: List<SavedMove> = [], script: List<SavedStep> = [] }

Saved is Json { is_saved = true }

pub data Unusable { message: Text }

// While a Journal is open, no other run can use its folder.
pub type Journal { path: Path, _lock: io.Lock, saved: Saved? = none }

pub data Leftovers { moves: Map<PointId, Move>, script: List<Step> }

pub fn Journal.open(folder: Path) -> Journal {
  io.make_folders(folder) catch e { fail Unusable { message: "{e}" } }
  lock = io.lock("{folder}/", 0s) catch e {
    fail Unusable {
      message: if e.reason is :busy { "another run is using the state folder" } else { "{e}" },
    }
  }

  Journal { path: "{folder}/journal.json", _lock: lock }
}

pub fn Journal.leftovers(self, hotel: Site) -> Leftovers {
  saved = read(@path) catch e { fail Unusable { message: "can't read the journal: {e}" } }
  var ids = Map<Text, PointId>(), moves = Map<PointId, Move>()
  for id, point in hotel.points { ids[point.name] = id }

  for move in saved.unconfirmed {
    id = ids.get(move.point) else fail Unusable {
      message: "the journal has an unconfirmed move of {move.point}, which isn't in the site file",
    }

    moves[id] = Move { from: move.from, to: move.to, revision: move.revision }
  }

  // The script is only a proposal, which the schedule tries before it relies on it.
  script = saved.script.filter_map(step => Step { point: try ids.get(step.point), to: step.to })
  Leftovers { moves, script }
}

fn read(path: Path) -> Saved {
  contents = io.read(path) catch io.Error { reason: :missing, .. } { return Saved {} }
  json.decode_saved<Saved>(contents)
}

// Once this returns, the moves and the script will survive a power cut.
pub fn Journal.record(edit self, air: Airspace, script: [Step]) {
  var latest = Saved {
    script: script.map(step => SavedStep { point: air.hotel.points[step.point].name, to: step.to }),
  }

  for id, radio in air.radios {
    :unconfirmed(move) = radio.stage else continue
    point = air.hotel.points[id].name
    latest.unconfirmed.push(SavedMove {
      point,
      from: move.from,
      to: move.to,
      revision: move.revision,
    })
  }

  if @saved == latest { return }
  @saved = none  // A save that fails may have replaced the file.
  io.save(@path, json.encode(latest))
  @saved = latest
}
