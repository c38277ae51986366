// Who waits for whom. A point waits for the neighbors that are in the way of its step home. Its
// "group" is itself and all that it waits for, directly or not.
import graph { Graph }
import ./planning { Obstacle, Position, Step, is_home }
import ./site { Channel, PointId, Site }

// Whether `point`, on `channel`, would overlap a channel that `holder` holds.
fn is_in_way(
  hotel: Site,
  positions: [Position],
  holder: PointId,
  point: PointId,
  channel: Channel,
) -> Bool {
  require holder < positions.size and holder < hotel.points.size and point < hotel.points.size
  claim result == any held: Channel {
    positions[holder].holds(held) and hotel.overlaps(point, channel, holder, held)
  }

  position = positions[holder]
  hotel.overlaps(point, channel, holder, position.channel)
    or position.other_channels.any(held => hotel.overlaps(point, channel, holder, held))
}

// The neighbors that hold a channel which `step` would overlap. They're found one at a time, since
// the search mostly needs just the first.
fn in_way_of(hotel: Site, positions: [Position], step: Step) -> Holders {
  Holders { hotel, positions, step, unchecked: hotel.points[step.point].neighbors }
}

pub type Holders { hotel: read Site, positions: [Position], step: Step, unchecked: [PointId] }

pub Holders is Iterator {
  fn next(edit self) -> PointId? {
    at = try @unchecked.find_where(
      other => is_in_way(@hotel, @positions, other, @step.point, @step.to)
    )
    holder = @unchecked[at]
    @unchecked = @unchecked[at + 1..]
    holder
  }
}

pub fn is_clear(hotel: Site, positions: [Position], step: Step) -> Bool {
  in_way_of(hotel, positions, step).first() is none
}

// The neighbors that `point` waits for.
pub fn awaited(hotel: Site, positions: [Position], point: PointId) -> Holders {
  in_way_of(hotel, positions, Step.home(hotel, point))
}

// Has an edge from each point to each neighbor that it waits for.
pub fn wait_graph(hotel: Site, positions: [Position]) -> Graph {
  Graph.filled_by(hotel.points.size, (edit edges, point) => {
    for holder in awaited(hotel, positions, point) { edges.add(holder) }
  })
}

pub fn is_on_cycle(hotel: Site, positions: [Position], point: PointId) -> Bool {
  graph.first_reachable(
    awaited(hotel, positions, point).list(),
    other => other == point,
    other => awaited(hotel, positions, other).list(),
  ) is not none
}

// The points that no parking could help: those that can't move, and all that wait for one that
// stays. In a roll-back that may be one that's home, since neighbors may overlap in the old plan.
pub fn fixed_obstacles(hotel: Site, positions: [Position]) -> Map<PointId, Obstacle> {
  var obstacles = Map<PointId, Obstacle>(), unvisited = List<PointId>()
  for point, position in positions {
    if is_home(hotel, positions, point) {
      if hotel.direction is :back { unvisited.push(point) }
    } else if not position.can_move {
      obstacles[point] = :cannot_move
      unvisited.push(point)
    }
  }

  while unvisited.pop() is some(holder) {
    for point in hotel.points[holder].neighbors {
      if is_in_way(hotel, positions, holder, point, hotel.target(point))
          and not is_home(hotel, positions, point)
          and not obstacles.has(point) {
        obstacles[point] = :waits_for(holder)
        unvisited.push(point)
      }
    }
  }

  obstacles
}

// Steps that come earlier in an order, and haven't been taken yet.
pub type Backlog { channels: Map<PointId, List<Channel>> }

pub fn Backlog.new() -> Backlog { Backlog { channels: Map() } }

pub fn Backlog.add(edit self, step: Step) { @channels.get_or_insert(step.point, []).push(step.to) }

// Taking a step early can only get in the way of the same point's earlier step, or of a neighbor's
// earlier step that it overlaps.
pub fn Backlog.holds_up(self, hotel: Site, step: Step) -> Bool {
  @channels.has(step.point) or hotel.points[step.point].neighbors.any(other => {
    @channels.get(other) is some(channels)
      and channels.any(channel => hotel.overlaps(step.point, step.to, other, channel))
  })
}
