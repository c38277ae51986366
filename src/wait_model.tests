// A slow, plain model of who waits for whom, and of groups and rivals. It shares no code with the
// program.
import ./site { Channel, PointId, Site }
import ./spectrum_model

// Where a point should end up.
pub fn target_of(hotel: Site, id: PointId) -> Channel {
  point = hotel.points[id]
  if hotel.direction == :forward { point.new_channel } else { point.old_channel }
}

// The neighbors that `point` would overlap on `to`, if the points were on `channels`.
pub fn overlapped(hotel: Site, channels: [Channel], point: PointId, to: Channel) -> List<PointId> {
  hotel.points[point].neighbors.filter(other => {
    spectrum_model.overlap(
      hotel.points[point].radio,
      to,
      hotel.points[other].radio,
      channels[other],
    )
  })
}

// All that a point waits for, directly or not.
fn awaited_by(hotel: Site, channels: [Channel], start: PointId) -> Set<PointId> {
  var reached = Set<PointId>(), unvisited: List<PointId> = [start]
  while unvisited.pop() is some(point) {
    for other in overlapped(hotel, channels, point, target_of(hotel, point)) {
      if reached.add(other) { unvisited.push(other) }
    }
  }

  reached
}

pub fn is_on_cycle(hotel: Site, channels: [Channel], point: PointId) -> Bool {
  awaited_by(hotel, channels, point).has(point)
}

pub fn group_of(hotel: Site, channels: [Channel], point: PointId) -> Set<PointId> {
  awaited_by(hotel, channels, point).union(Set.of([point]))
}

// The neighbors in `group` whose old channels overlap, in the order of the old plan.
pub fn rivals_in(hotel: Site, group: Set<PointId>) -> List<(PointId, PointId)> {
  old_plan = hotel.points.map(point => point.old_channel)
  var pairs = List<(PointId, PointId)>()
  for a in group {
    for b in overlapped(hotel, old_plan, a, old_plan[a]) {
      if a < b and group.has(b) { pairs.push((a, b)) }
    }
  }

  pairs.sorted()
}
