// Rivals are neighbors whose targets overlap, so that only one of them can go home. Only a
// roll-back has any, since a new plan has to keep neighbors apart, and an old one needn't.
import ./planning { Obstacle, Position }
import ./site { PointId, Site }
import ./waiting { awaited, fixed_obstacles, wait_graph }

pub fn are_rivals(hotel: Site, a: PointId, b: PointId) -> Bool {
  hotel.overlaps(a, hotel.target(a), b, hotel.target(b))
}

// In the order of the old plan.
pub fn rival_pairs(hotel: Site) -> List<(PointId, PointId)> {
  var pairs = List<(PointId, PointId)>()
  for a, point in hotel.points {
    for b in point.neighbors {
      if a < b and are_rivals(hotel, a, b) { pairs.push((a, b)) }
    }
  }

  pairs.sorted()
}

// The points that mustn't go home, each with its rival. That rival is parked, or a parked point
// waits for it, so taking its place would leave a point on a spare for good.
pub fn giving_way(hotel: Site, positions: [Position]) -> Map<PointId, PointId> {
  var rivals = Map<PointId, PointId>()
  needed = needed_by_parked(hotel, positions)
  for point in needed {
    for other in hotel.points[point].neighbors {
      if are_rivals(hotel, point, other) and not needed.has(other) { rivals[other] = point }
    }
  }

  rivals
}

// The parked points that could get home once all faults have passed, and all that they wait for.
fn needed_by_parked(hotel: Site, positions: [Position]) -> Set<PointId> {
  at_best = List.filled_by(positions.size, id => Position {
    channel: positions[id].channel,
    can_move: hotel.points[id].radio.supports(hotel.target(id)),
  })

  hopeless = fixed_obstacles(hotel, at_best)
  var needed = Set<PointId>(), unvisited = List<PointId>()
  for id, position in positions {
    may_be_parked = (position.other_channels + [position.channel]).any(
      channel => channel != hotel.origin(id) and channel != hotel.target(id)
    )
    if may_be_parked and not hopeless.has(id) { unvisited.push(id) }
  }

  while unvisited.pop() is some(point) {
    if not needed.add(point) { continue }
    for holder in awaited(hotel, positions, point) { unvisited.push(holder) }
  }

  needed
}

// Chooses whole groups that can move, until any other would bring in a pair of rivals.
pub fn groups_without_rivals(hotel: Site, positions: [Position]) -> Set<PointId> {
  waits = wait_graph(hotel, positions)
  var chosen = Set<PointId>()

  // A tangle comes after those that it waits for.
  for tangle in waits.strongly_connected_components().to_lists() {
    for point in tangle { chosen.add(point) }
    fits = tangle.all(point => {
      positions[point].can_move
        and waits.successors(point).all(holder => chosen.has(holder))
        and not hotel.points[point].neighbors.any(
          other => chosen.has(other) and are_rivals(hotel, point, other)
        )
    })

    if fits { continue }
    for point in tangle { _ = chosen.swap_remove(point) }
  }

  chosen
}

// No spare can bring home a point whose group holds a pair of rivals, so this names the first pair.
pub fn blame_rivals(hotel: Site, positions: [Position], edit obstacles: Map<PointId, Obstacle>) {
  waits = wait_graph(hotel, positions)
  waiters = waits.reversed()
  on_cycles = obstacles.keys().filter(point => obstacles.get(point) == :no_spare)

  // allow(slow-guard): checking the starts costs less than searching from them.
  is_in_a_group = waits.reached(on_cycles)
  for (a, b) in rival_pairs(hotel) {
    if not is_in_a_group[a] or not is_in_a_group[b] { continue }

    (needs_a, needs_b) = (waiters.reached([a]), waiters.reached([b]))
    for point, edit obstacle in obstacles {
      if obstacle is :no_spare and needs_a[point] and needs_b[point] { obstacle = :rivals(a, b) }
    }
  }
}
