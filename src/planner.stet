// Searches for an order of moves: it sends home the points that are free, and parks one point of
// each circular wait. This is all the planning that a night forward needs.
import ./parking { ParkBy, Strategy, choose_park }
import ./planning { Obstacle, Plan, Position, is_home }
import ./radio { Band }
import ./rehearsal { Rehearsal }
import ./site { PointId, Site }
import ./waiting { awaited, fixed_obstacles }

// Tries each way to park in turn, while points are left behind. Each band keeps the strategy that
// suits it, so that one can't spoil the other's chances.
pub fn plan(hotel: Site, positions: [Position], ways: [ParkBy] = [:present_channel]) -> Plan {
  require not ways.is_empty()

  usual = Strategy.new(hotel, ways[0])
  var chosen = Band.all.map(_ => copy usual), best = plan_with(hotel, positions, chosen)
  if best.obstacles.is_empty() { return best }

  var alternatives = usual.variations(hotel)
  for park_by in ways[1..] {
    other = Strategy.new(hotel, park_by)
    alternatives += [other] + other.variations(hotel)
  }

  for strategy in alternatives {
    for band in Band.all {
      if not best.obstacles.any((id, _) => hotel.points[id].radio.band == band) { continue }

      var tried = copy chosen
      tried[Int(band)] = strategy
      found = plan_with(hotel, positions, tried)
      if found.obstacles.size < best.obstacles.size { (chosen, best) = (tried, found) }
    }
  }

  best
}

fn plan_with(hotel: Site, positions: [Position], strategies: [Strategy]) -> Plan {
  // An attempt that leaves points parked is thrown away, and the next may not park those.
  var never_park = Set<PointId>()
  loop {
    var attempt = Attempt {
      hotel,
      strategies,
      never_park,
      rehearsal: Rehearsal.new(hotel, positions),
    }

    attempt.run()
    if attempt.rehearsal.parked.is_empty() {
      return Plan { steps: attempt.rehearsal.steps, obstacles: attempt.obstacles }
    }

    never_park.add_all(attempt.rehearsal.parked)
  }
}

// One try at a plan, by one strategy for each band.
type Attempt {
  hotel: read Site,
  strategies: [Strategy],
  never_park: read Set<PointId>,
  rehearsal: Rehearsal,
  obstacles: Map<PointId, Obstacle> = Map(),
}

fn Attempt.run(edit self) {
  for point in 0..@hotel.points.size { @rehearsal.send_home_if_free(point) }

  // Spares are freed as points get home, so a cycle that one pass can't break gets another try.
  loop {
    step_count = @rehearsal.steps.size
    @obstacles = fixed_obstacles(@hotel, @rehearsal.positions)
    for point in 0..@hotel.points.size {
      while @next_to_untangle(point) is some(start) { @untangle(start) }
    }

    if @rehearsal.steps.size == step_count { return }
  }
}

fn Attempt.is_waiting(self, point: PointId) -> Bool {
  not @obstacles.has(point) and not is_home(@hotel, @rehearsal.positions, point)
}

// Parked points come first, so that one tangle gives back its spares before the next needs them.
fn Attempt.next_to_untangle(self, otherwise: PointId) -> PointId? {
  for point in @rehearsal.parked {
    if @is_waiting(point) { return point }
  }

  if @is_waiting(otherwise) { otherwise } else { none }
}

// Follows who waits for whom from `start`. That ends in parking a point on a cycle, or else in an
// obstacle for every point on the way.
fn Attempt.untangle(edit self, start: PointId) {
  var path = List<PointId>(), seen = Set<PointId>(), holder = start
  while @is_waiting(holder) and seen.add(holder) {
    if @rehearsal.parked_rival(holder) is some(rival) {
      @obstacles[holder] = :waits_for(rival)
      break
    }

    path.push(holder)
    holder = awaited(@hotel, @rehearsal.positions, holder).first()
      else panic("every free point has gone home")
  }

  if path.find(holder) is some(cycle_start) {
    cycle = path.split_off(cycle_start)
    candidates = cycle.filter(point => not @never_park.has(point))
    if choose_park(@hotel, @rehearsal.positions, @strategies, candidates) is some(park) {
      return @rehearsal.park(park)
    }

    for point in cycle { @obstacles[point] = :no_spare }
  }

  for at, point in path { @obstacles[point] = :waits_for(path.get(at + 1) else holder) }
}
