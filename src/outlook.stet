// Says where the points will be once the moves in progress end, and which of them could move then.
// `troubled` has the points whose move is overdue, or whose moves keep failing.
import ./airspace { Airspace }
import ./planner { Position }
import ./site { PointId, RoomId }

pub type Hindrance = troubled | out_of_service | last_point_of(RoomId)

pub fn hindrance(air: Airspace, troubled: Set<PointId>, point: PointId) -> Hindrance? {
  if troubled.has(point) { return :troubled }
  if not will_serve(air, troubled, point) { return :out_of_service }

  for id in air.hotel.points[point].rooms {
    room = air.hotel.rooms[id]
    has_another = room.points.any(other => other != point and will_serve(air, troubled, other))
    if not has_another and not room.is_outage_allowed { return :last_point_of(id) }
  }

  none
}

fn will_serve(air: Airspace, troubled: Set<PointId>, point: PointId) -> Bool {
  radio = air.radios[point]
  if radio.stage is :unconfirmed(_) { not troubled.has(point) } else { radio.reading.is_steady() }
}

pub fn positions(air: Airspace, troubled: Set<PointId>) -> List<Position> {
  List.filled_by(air.radios.size, point => {
    radio = air.radios[point]
    can_move = hindrance(air, troubled, point) is none
    match radio.stage {
      :unconfirmed(move) if troubled.has(point) => Position {
        channel: move.from,
        other_channel: move.to,
        can_move,
      }
      :unconfirmed(move) => Position { channel: move.to, can_move }
      :idle | :reserved(_) => Position {
        channel: radio.reading.channel,
        other_channel: radio.reading.next_channel else radio.disputed.last(),
        can_move,
      }
    }
  })
}
