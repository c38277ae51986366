// Says where the points will be once the moves in progress end, and which of them could move then.
// `troubled` has the points whose move is overdue, or whose moves keep failing.
import ./airspace { Airspace, PointState, may_be_on }
import ./planning { Position }
import ./site { Channel, PointId, RoomId }

pub type Hindrance = unsupported_target | troubled | out_of_service | last_point_of(RoomId)

pub fn hindrance(air: Airspace, troubled: Set<PointId>, point: PointId) -> Hindrance? {
  // Only a roll-back meets this, since a point needn't support its old channel.
  if not air.hotel.points[point].radio.supports(air.hotel.target(point)) {
    return :unsupported_target
  }

  if troubled.has(point) { return :troubled }
  if not will_serve(air, troubled, point) { return :out_of_service }

  for id in air.hotel.points[point].rooms {
    room = air.hotel.rooms[id]
    has_another = room.points.any(other => other != point and will_serve(air, troubled, other))
    if not has_another and not room.is_outage_allowed { return :last_point_of(id) }
  }

  none
}

fn will_serve(air: Airspace, troubled: Set<PointId>, point: PointId) -> Bool {
  state = air.states[point]
  if state.stage is :unconfirmed(_) { not troubled.has(point) } else { state.reading.is_steady() }
}

spec fn is_leaving(state: PointState, channel: Channel) -> Bool {
  state.stage is :unconfirmed(move) and channel == move.from and channel != move.to
}

pub fn positions(air: Airspace, troubled: Set<PointId>) -> List<Position> {
  // **No hidden channel.** The planner is told of every channel that a point may be on, except one
  // that it's expected to leave.
  claim result.size == air.states.size and every id, state in air.states {
    every channel: Channel {
      result[id].holds(channel)
        == (may_be_on(state, channel) and (troubled.has(id) or not is_leaving(state, channel)))
    }
  }

  List.filled_by(air.states.size, point => {
    position_of(air.states[point], troubled.has(point), hindrance(air, troubled, point) is none)
  })
}

fn position_of(state: PointState, is_troubled: Bool, can_move: Bool) -> Position {
  var channel = state.reading.channel, others = copy state.disputed
  if state.reading.next_channel is some(next) { others.push(next) }
  if state.stage is :unconfirmed(move) {
    others = (others + [channel]).filter(other => other != move.from and other != move.to)
    channel = if is_troubled { move.from } else { move.to }
    if is_troubled { others.push(move.to) }
  }

  Position { channel, other_channels: others, can_move: can_move and others.is_empty() }
}
