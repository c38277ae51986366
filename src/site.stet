// The hotel: its points and their two plans, who interferes with whom, and who covers which room.

pub type Channel = Int where it >= 1

// Positions in a Site's lists.
pub type PointId = Size
pub type RoomId = Size

pub data Point {
  name: Text,
  old_channel: Channel,
  new_channel: Channel,
  neighbors: List<PointId> = [],
  rooms: List<RoomId> = [],
}

pub data Room { name: Text, points: List<PointId> = [], is_outage_allowed: Bool = false }

pub type Site {
  pub readonly spare_channels: List<Channel>,
  pub readonly points: List<Point> = [],
  pub readonly rooms: List<Room> = [],
}
  // Interference goes both ways, so a move only has to look at its own point's neighbors.
  claim every id, point in @points {
    every other in point.neighbors {
      other < @points.size and other != id and @points[other].neighbors.has(id)
    }
  }
  // The new plan keeps neighbors apart, so nobody waits for a point that's finished.
  claim every point in @points {
    every other in point.neighbors {
      other < @points.size and @points[other].new_channel != point.new_channel
    }
  }
  // A point knows every room that relies on it.
  claim every id, room in @rooms {
    every point in room.points { point < @points.size and @points[point].rooms.has(id) }
  }
  claim every point in @points {
    every room in point.rooms { room < @rooms.size }
  }

pub fn Site.new(take spare_channels: List<Channel>) -> Site { Site { spare_channels } }

pub fn Site.add_point(edit self, name: Str, old_channel: Channel, new_channel: Channel) -> PointId {
  @points.push(Point { name, old_channel, new_channel })
  @points.size - 1
}

pub fn Site.add_room(edit self, name: Str, is_outage_allowed: Bool) -> RoomId {
  @rooms.push(Room { name, is_outage_allowed })
  @rooms.size - 1
}

pub fn Site.add_interference(edit self, a: PointId, b: PointId) {
  require a < @points.size and b < @points.size and a != b
  require @points[a].new_channel != @points[b].new_channel

  if @points[a].neighbors.has(b) { return }
  @points[a].neighbors.push(b)
  @points[b].neighbors.push(a)
}

pub fn Site.add_coverage(edit self, point: PointId, room: RoomId) {
  require point < @points.size and room < @rooms.size

  if @points[point].rooms.has(room) { return }
  @points[point].rooms.push(room)
  @rooms[room].points.push(point)
}
