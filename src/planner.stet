// Finds an order of moves by rehearsing them one at a time.
import ./parking { ParkBy, Strategy, can_park, choose_park }
import ./planning { Obstacle, Plan, Position, Step, after, is_home, with_only }
import ./site { Channel, PointId, Site }
import ./radio { Band }
import ./rehearsal { Rehearsal }
import ./rivals { are_rivals }
import ./waiting { Backlog, awaited, fixed_obstacles, is_on_cycle, wait_graph }

pub fn plan(hotel: Site, positions: [Position]) -> Plan {
  var found = search(hotel, positions)
  if not found.leaves_a_cycle() or rival_pairs(hotel).is_empty() { return found }

  // A rival that goes home can strand a parked point, and the search then won't park that point
  // again. So the groups that could still get home are searched with their rivals held still.
  reached = after(positions, found.steps)
  more = search(hotel, with_only(reached, groups_without_rivals(hotel, reached))).steps
  if not more.is_empty() {
    rest = search(hotel, after(reached, more))
    found = Plan { steps: found.steps + more + rest.steps, obstacles: rest.obstacles }
  }

  blame_rivals(hotel, after(positions, found.steps), edit found.obstacles)
  found
}

// No spare can bring home a point whose group holds a pair of rivals, so this names the first pair.
fn blame_rivals(hotel: Site, positions: [Position], edit obstacles: Map<PointId, Obstacle>) {
  waits = wait_graph(hotel, positions)
  waiters = waits.reversed()
  on_cycles = obstacles.keys().filter(point => obstacles.get(point) == :no_spare)

  // allow(slow-guard): checking the starts costs less than searching from them.
  is_in_a_group = waits.reached(on_cycles)
  for (a, b) in rival_pairs(hotel) {
    if not is_in_a_group[a] or not is_in_a_group[b] { continue }

    (needs_a, needs_b) = (waiters.reached([a]), waiters.reached([b]))
    for point, edit obstacle in obstacles {
      if obstacle is :no_spare and needs_a[point] and needs_b[point] { obstacle = :rivals(a, b) }
    }
  }
}

// In the order of the old plan.
fn rival_pairs(hotel: Site) -> List<(PointId, PointId)> {
  var pairs = List<(PointId, PointId)>()
  for a, point in hotel.points {
    for b in point.neighbors {
      if a < b and are_rivals(hotel, a, b) { pairs.push((a, b)) }
    }
  }

  pairs.sorted()
}

// Chooses whole groups that can move, until any other would bring in a pair of rivals.
fn groups_without_rivals(hotel: Site, positions: [Position]) -> Set<PointId> {
  waits = wait_graph(hotel, positions)
  var chosen = Set<PointId>()

  // A tangle comes after those that it waits for.
  for tangle in waits.strongly_connected_components().to_lists() {
    for point in tangle { chosen.add(point) }
    fits = tangle.all(point => {
      positions[point].can_move
        and waits.successors(point).all(holder => chosen.has(holder))
        and not hotel.points[point].neighbors.any(
          other => chosen.has(other) and are_rivals(hotel, point, other)
        )
    })

    if fits { continue }
    for point in tangle { _ = chosen.swap_remove(point) }
  }

  chosen
}

// Each band gets the strategy that suits it, so that one can't spoil the other's chances.
fn search(hotel: Site, positions: [Position]) -> Plan {
  // Both directions go by old channels first, so that a point that one leaves parked isn't on a
  // spare that the other needs for its neighbor.
  orders: [ParkBy] = if hotel.direction is :back {
    [:old_channel, :present_channel]
  } else {
    [:present_channel]
  }

  usual = Strategy.new(hotel, orders[0])
  var chosen = Band.all.map(_ => copy usual), best = plan_with(hotel, positions, chosen)
  if best.obstacles.is_empty() { return best }

  var alternatives = usual.variations(hotel)
  for park_by in orders[1..] {
    other = Strategy.new(hotel, park_by)
    alternatives += [other] + other.variations(hotel)
  }

  for strategy in alternatives {
    for band in Band.all {
      if not best.obstacles.any((id, _) => hotel.points[id].radio.band == band) { continue }

      var tried = copy chosen
      tried[Int(band)] = strategy
      found = plan_with(hotel, positions, tried)
      if found.obstacles.size < best.obstacles.size { (chosen, best) = (tried, found) }
    }
  }

  best
}

fn plan_with(hotel: Site, positions: [Position], strategies: [Strategy]) -> Plan {
  // An attempt that leaves points parked is thrown away, and the next may not park those.
  var never_park = Set<PointId>()
  loop {
    var attempt = Attempt {
      hotel,
      strategies,
      never_park,
      rehearsal: Rehearsal.new(hotel, positions),
    }

    attempt.run()
    if attempt.rehearsal.parked.is_empty() {
      return Plan { steps: attempt.rehearsal.steps, obstacles: attempt.obstacles }
    }

    stranded = copy attempt.rehearsal.parked
    never_park.add_all(stranded)
  }
}

// The steps that undo a night in which nothing fails, starting with its last.
pub fn night_in_reverse(take hotel: Site) -> List<Step> {
  hotel.direction = :forward
  var positions = hotel.points.map(point => Position { channel: point.old_channel })
  var undoing = List<Step>()
  loop {
    steps = plan(hotel, positions).steps
    if steps.is_empty() { return undoing.reversed() }

    for step in steps {
      undoing.push(Step { ..step, to: positions[step.point].channel })
      positions[step.point].channel = step.to
    }
  }
}

// Brings home the same points as `way`, which is known to work, but which may park a point whose
// circular wait is already broken. Such a park is put off until nothing else can be done.
pub fn follow(hotel: Site, start: [Position], way: [Step]) -> List<Step> {
  var positions = with_only(start, Set.of(way.map(step => step.point))), steps = List<Step>()
  var parks = way.filter(step => step.is_park(hotel))
  loop {
    parks.retain(park => positions[park.point] == start[park.point])
    var next = plan(hotel, positions).steps
    if next.is_empty() { next = break_cycles(hotel, positions, parks) }
    if next.is_empty() { next = parks.first_items(1) }
    if next.is_empty() { return steps }

    positions = after(positions, next)
    steps += next
  }
}

// Makes those of `parks` that break a cycle, and sends home the points that they free. None takes a
// spare that an earlier one may still need.
fn break_cycles(hotel: Site, positions: [Position], parks: [Step]) -> List<Step> {
  var rehearsal = Rehearsal.new(hotel, positions), put_off = Backlog.new()
  for park in parks {
    if is_home(hotel, rehearsal.positions, park.point) { continue }
    if not put_off.holds_up(hotel, park)
        and can_park(hotel, rehearsal.positions, park)
        and is_on_cycle(hotel, rehearsal.positions, park.point) {
      rehearsal.park(park)
    } else {
      put_off.add(park)
    }
  }

  rehearsal.steps
}

// The points that mustn't go home, each with its rival. That rival is parked, or a parked point
// waits for it, so taking its place would leave a point on a spare for good.
pub fn giving_way(hotel: Site, positions: [Position]) -> Map<PointId, PointId> {
  var rivals = Map<PointId, PointId>()
  if hotel.direction is :forward { return rivals }

  needed = needed_by_parked(hotel, positions)
  for point in needed {
    for other in hotel.points[point].neighbors {
      if are_rivals(hotel, point, other) and not needed.has(other) { rivals[other] = point }
    }
  }

  rivals
}

// The parked points that could get home once all faults have passed, and all that they wait for.
fn needed_by_parked(hotel: Site, positions: [Position]) -> Set<PointId> {
  at_best = List.filled_by(positions.size, id => Position {
    channel: positions[id].channel,
    can_move: hotel.points[id].radio.supports(hotel.target(id)),
  })

  hopeless = fixed_obstacles(hotel, at_best)
  var needed = Set<PointId>(), unvisited = List<PointId>()
  for id, position in positions {
    may_be_parked = (position.other_channels + [position.channel]).any(
      channel => channel != hotel.origin(id) and channel != hotel.target(id)
    )
    if may_be_parked and not hopeless.has(id) { unvisited.push(id) }
  }

  while unvisited.pop() is some(point) {
    if not needed.add(point) { continue }
    for holder in awaited(hotel, positions, point) { unvisited.push(holder) }
  }

  needed
}

// One try at a plan, by one strategy for each band.
type Attempt {
  hotel: read Site,
  strategies: [Strategy],
  never_park: read Set<PointId>,
  rehearsal: Rehearsal,
  obstacles: Map<PointId, Obstacle> = Map(),
}

fn Attempt.run(edit self) {
  for point in 0..@hotel.points.size { @rehearsal.send_home_if_free(point) }

  // Spares are freed as points get home, so a cycle that one pass can't break gets another try.
  loop {
    step_count = @rehearsal.steps.size
    @obstacles = fixed_obstacles(@hotel, @rehearsal.positions)
    for point in 0..@hotel.points.size {
      while @next_to_untangle(point) is some(start) { @untangle(start) }
    }

    if @rehearsal.steps.size == step_count { return }
  }
}

fn Attempt.is_waiting(self, point: PointId) -> Bool {
  not is_home(@hotel, @rehearsal.positions, point) and not @obstacles.has(point)
}

// Parked points come first, so that one tangle gives back its spares before the next needs them.
fn Attempt.next_to_untangle(self, otherwise: PointId) -> PointId? {
  for point in @rehearsal.parked {
    if @is_waiting(point) { return point }
  }

  if @is_waiting(otherwise) { otherwise } else { none }
}

// Follows who waits for whom from `start`. That ends in parking a point on a cycle, or else in an
// obstacle for every point on the way.
fn Attempt.untangle(edit self, start: PointId) {
  var path = List<PointId>(), seen = Set<PointId>(), holder = start
  while @is_waiting(holder) and seen.add(holder) {
    if @rehearsal.parked_rival(holder) is some(rival) {
      @obstacles[holder] = :waits_for(rival)
      break
    }

    path.push(holder)
    holder = awaited(@hotel, @rehearsal.positions, holder).first()
      else panic("every free point has gone home")
  }

  if path.find(holder) is some(cycle_start) {
    cycle = path.split_off(cycle_start)
    candidates = cycle.filter(point => not @never_park.has(point))
    if choose_park(@hotel, @rehearsal.positions, @strategies, candidates) is some(park) {
      return @rehearsal.park(park)
    }

    for point in cycle { @obstacles[point] = :no_spare }
  }

  for at, point in path { @obstacles[point] = :waits_for(path.get(at + 1) else holder) }
}
