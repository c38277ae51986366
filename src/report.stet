// The morning's report: where each point is, and why it isn't on its target.
import ./airspace { Airspace, PointState, may_be_on }
import ./outlook
import ./planning { Obstacle }
import ./site { Channel, Direction, Point, PointId, Site }

pub type Outcome = completed | parked | unmoved | unconfirmed

// `remark` is empty if there's nothing to explain.
pub data Entry { name: Text, outcome: Outcome, channels: List<Channel>, remark: Text }

pub data Report { entries: List<Entry> }

// Why a run ended with moves still to make.
pub table Cutoff | reason: Str {
  window_closed  | "the window closed"
  survey_failed  | "the controller couldn't be surveyed"
}

spec fn is_in_doubt(state: PointState) -> Bool {
  state.stage is :unconfirmed(_)
    or state.reading.next_channel is not none
    or not state.disputed.is_empty()
}

spec fn is_true_of(
  outcome: Outcome,
  point: Point,
  direction: Direction,
  state: PointState,
) -> Bool {
  channel = state.reading.channel
  (from, to) = match direction {
    :forward => (point.old_channel, point.new_channel)
    :back => (point.new_channel, point.old_channel)
  }

  match outcome {
    :unconfirmed => is_in_doubt(state)
    :completed => not is_in_doubt(state) and channel == to
    :unmoved => not is_in_doubt(state) and channel == from and channel != to
    :parked => not is_in_doubt(state) and channel != from and channel != to
  }
}

pub fn Report.new(
  air: Airspace,
  troubled: Set<PointId>,
  obstacles: Map<PointId, Obstacle>,
  cutoff: Cutoff = :window_closed,
) -> Report {
  // **An honest report.** Every point has one entry, whose outcome is true of it, and which has
  // just the channels that it may be on.
  claim result.entries.size == air.hotel.points.size
  claim every id, entry in result.entries {
    entry.name == air.hotel.points[id].name
      and is_true_of(entry.outcome, air.hotel.points[id], air.hotel.direction, air.states[id])
      and every channel: Channel {
        entry.channels.has(channel) == may_be_on(air.states[id], channel)
      }
  }

  var entries = List<Entry>()
  for id, point in air.hotel.points {
    state = air.states[id]
    outcome = outcome_of(air.hotel, id, state)
    remark = match outcome {
      :completed => if state.reading.is_serving { "" } else { "it's out of service" }
      :unconfirmed => "wants {air.hotel.target(id)}"
      :parked | :unmoved =>
        "wants {air.hotel.target(id)}, but {reason(air, troubled, id, obstacles.get(id), cutoff)}"
    }

    entries.push(Entry { name: point.name, outcome, channels: channels_of(state), remark })
  }

  Report { entries }
}

fn outcome_of(hotel: Site, point: PointId, state: PointState) -> Outcome {
  if state.stage is :unconfirmed(_)
      or state.reading.next_channel is not none
      or not state.disputed.is_empty() {
    return :unconfirmed
  }

  if state.reading.channel == hotel.target(point) { return :completed }
  if state.reading.channel == hotel.origin(point) { :unmoved } else { :parked }
}

fn channels_of(state: PointState) -> List<Channel> {
  claim every channel: Channel { result.has(channel) == may_be_on(state, channel) }

  var channels = List<Channel>()
  if state.stage is :unconfirmed(move) { channels = [move.from, move.to] }
  channels.push_unique(state.reading.channel)
  if state.reading.next_channel is some(next) { channels.push_unique(next) }
  for channel in state.disputed { channels.push_unique(channel) }
  channels
}

fn reason(
  air: Airspace,
  troubled: Set<PointId>,
  point: PointId,
  obstacle: Obstacle?,
  cutoff: Cutoff,
) -> Text {
  match outlook.hindrance(air, troubled, point) {
    some(:unsupported_target) => return "it doesn't support that channel"
    some(:troubled) => return "its moves keep failing"
    some(:out_of_service) => return "it's out of service"
    some(:last_point_of(room)) =>
      return "it's the only working point for room {air.hotel.rooms[room].name}"
    none => {}
  }

  match obstacle {
    some(:waits_for(holder)) => "{air.hotel.points[holder].name} is in the way"
    some(:gives_way_to(rival)) => "it's giving way to {air.hotel.points[rival].name}"
    some(:no_spare) => "no spare channel was found to break its circular wait"
    some(:rivals(a, b)) =>
      "{air.hotel.points[a].name} and {air.hotel.points[b].name} overlap in the old plan"
    some(:cannot_move) | none => cutoff.reason
  }
}

pub fn Report.is_complete(self) -> Bool {
  claim result == every entry in @entries { entry.outcome is :completed }

  @entries.all(entry => entry.outcome is :completed)
}

// **No false all-clear.** A report is complete just if every point is confirmed on its new channel,
// or on its old one in a roll-back.
pub proof fn complete_means_all_home(
  air: Airspace,
  troubled: Set<PointId>,
  obstacles: Map<PointId, Obstacle>,
  cutoff: Cutoff,
) {
  claim if Report.new(air, troubled, obstacles, cutoff) returns report {
    report.is_complete() == every id, state in air.states {
      not is_in_doubt(state)
        and state.reading.channel == match air.hotel.direction {
          :forward => air.hotel.points[id].new_channel
          :back => air.hotel.points[id].old_channel
        }
    }
  }
}

pub fn Report.render(self) -> Text {
  var text = ""
  for outcome in Outcome.all {
    entries = @entries.filter(entry => entry.outcome == outcome)
    text.add("{outcome.name}: {entries.size}\n")
    for entry in entries {
      remark = if entry.remark.is_empty() { "" } else { " ({entry.remark})" }
      channels = entry.channels.map(channel => "{channel}").join(" or ")
      text.add("  {entry.name}: channel {channels}{remark}\n")
    }
  }

  text
}
