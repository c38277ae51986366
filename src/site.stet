// The hotel: its points and their two plans, who interferes with whom, and who covers which room.
import ./radio { Radio }

pub type Channel = Int where it >= 1

// Positions in a Site's lists.
pub type PointId = Size
pub type RoomId = Size

pub data Point {
  name: Text,
  old_channel: Channel,
  new_channel: Channel,
  radio: Radio = Radio {},
  neighbors: List<PointId> = [],
  rooms: List<RoomId> = [],
}

pub data Room { name: Text, points: List<PointId> = [], is_outage_allowed: Bool = false }

// Whether the points are bound for the new plan, or are being rolled back to the old one.
pub type Direction = forward | back

pub type Site {
  pub readonly spare_channels: List<Channel>,
  pub readonly points: List<Point> = [],
  pub readonly rooms: List<Room> = [],
  pub direction: Direction = :forward,
}
  // Interference goes both ways, so a move only has to look at its own point's neighbors.
  claim every id, point in @points {
    every other in point.neighbors {
      other < @points.size and other != id and @points[other].neighbors.has(id)
    }
  }
  // The new plan keeps neighbors apart. The old one may not.
  claim every point in @points {
    every other in point.neighbors {
      other < @points.size
        and not point.radio.overlaps(
          point.new_channel,
          @points[other].radio,
          @points[other].new_channel,
        )
    }
  }
  // A point knows every room that relies on it.
  claim every id, room in @rooms {
    every point in room.points { point < @points.size and @points[point].rooms.has(id) }
  }
  // A room knows every point that covers it.
  claim every id, point in @points {
    every room in point.rooms { room < @rooms.size and @rooms[room].points.has(id) }
  }

pub fn Site.new(take spare_channels: List<Channel>) -> Site { Site { spare_channels } }

// The channel that a point is bound for.
pub fn Site.target(self, point: PointId) -> Channel {
  require point < @points.size

  if @direction is :back { @points[point].old_channel } else { @points[point].new_channel }
}

// Its channel in the plan that's being left.
pub fn Site.origin(self, point: PointId) -> Channel {
  require point < @points.size

  if @direction is :back { @points[point].new_channel } else { @points[point].old_channel }
}

// Whether `a` on `a_channel` would overlap `b` on `b_channel`.
pub fn Site.overlaps(self, a: PointId, a_channel: Channel, b: PointId, b_channel: Channel) -> Bool {
  require a < @points.size and b < @points.size

  @points[a].radio.overlaps(a_channel, @points[b].radio, b_channel)
}

pub fn Site.add_point(
  edit self,
  name: Str,
  old_channel: Channel,
  new_channel: Channel,
  radio: Radio = Radio {},
) -> PointId {
  claim result == old @points.size
  claim @points == old @points + [Point { name, old_channel, new_channel, radio }]
  claim @rooms == old @rooms and @spare_channels == old @spare_channels

  @points.push(Point { name, old_channel, new_channel, radio })
  @points.size - 1
}

pub fn Site.add_room(edit self, name: Str, is_outage_allowed: Bool) -> RoomId {
  claim result == old @rooms.size
  claim @rooms == old @rooms + [Room { name, is_outage_allowed }]
  claim @points == old @points and @spare_channels == old @spare_channels

  @rooms.push(Room { name, is_outage_allowed })
  @rooms.size - 1
}

pub fn Site.add_interference(edit self, a: PointId, b: PointId) {
  require a < @points.size and b < @points.size and a != b
  require not @overlaps(a, @points[a].new_channel, b, @points[b].new_channel)

  // The two become neighbors, and nothing else changes.
  claim @points.size == old @points.size
  claim every id, was in old @points {
    @points[id] == Point { ..was, neighbors: @points[id].neighbors } and every other: PointId {
      @points[id].neighbors.has(other)
        == (was.neighbors.has(other) or (id == a and other == b) or (id == b and other == a))
    }
  }

  claim @rooms == old @rooms and @spare_channels == old @spare_channels

  if @points[a].neighbors.has(b) { return }
  @points[a].neighbors.push(b)
  @points[b].neighbors.push(a)
}

pub fn Site.add_coverage(edit self, point: PointId, room: RoomId) {
  require point < @points.size and room < @rooms.size

  // The room gains the point, and nothing else changes.
  claim @points.size == old @points.size and @rooms.size == old @rooms.size
  claim every id, was in old @rooms {
    @rooms[id] == Room { ..was, points: @rooms[id].points } and every other: PointId {
      @rooms[id].points.has(other) == (was.points.has(other) or (id == room and other == point))
    }
  }

  claim every id, was in old @points { @points[id] == Point { ..was, rooms: @points[id].rooms } }
  claim @spare_channels == old @spare_channels

  if @points[point].rooms.has(room) { return }
  @points[point].rooms.push(room)
  @rooms[room].points.push(point)
}
