// What a roll-back adds to planning. The old plan may have rivals, and the planner can miss a way
// back that it found forward. So a roll-back plans in this order:
//
// 1. Points that would take a parked rival's place are held still.
// 2. The planner searches, as it does for a night forward.
// 3. If a circular wait is left, it searches again among the groups that hold no rivals.
// 4. If one is still left, the night's own moves are retraced.
import ./parking { can_park }
import ./planner
import ./planning { Plan, Position, Step, after, is_home, with_only }
import ./rehearsal { Rehearsal }
import ./rivals { blame_rivals, giving_way, groups_without_rivals, rival_pairs }
import ./scripts { best_plan, replay }
import ./site { Site }
import ./waiting { Backlog, is_on_cycle }

// The night in reverse is worked out when it's first needed, and kept for the rest of the run.
pub type RollBack { night_in_reverse: List<Step>? = none }

pub fn RollBack.new() -> RollBack { RollBack {} }

// Stage 1 holds for the script's steps as well as for new ones.
pub fn RollBack.plan(edit self, hotel: Site, positions: [Position], script: [Step]) -> Plan {
  held = giving_way(hotel, positions)
  var allowed = copy positions
  for point, _ in held { allowed[point].can_move = false }

  var best = best_plan(hotel, allowed, script, from => {
    found = search(hotel, from)
    if found.leaves_a_cycle() { @retrace(hotel, from, found) } else { found }
  })

  for point, rival in held { best.obstacles[point] = :gives_way_to(rival) }
  best
}

// Stages 2 and 3.
fn search(hotel: Site, positions: [Position]) -> Plan {
  var found = ask_planner(hotel, positions)
  if not found.leaves_a_cycle() or rival_pairs(hotel).is_empty() { return found }

  // A rival that goes home can strand a parked point, and the planner then won't park that point
  // again. So the groups that could still get home are searched with their rivals held still.
  reached = after(positions, found.steps)
  more = ask_planner(hotel, with_only(reached, groups_without_rivals(hotel, reached))).steps
  if not more.is_empty() {
    rest = ask_planner(hotel, after(reached, more))
    found = Plan { steps: found.steps + more + rest.steps, obstacles: rest.obstacles }
  }

  blame_rivals(hotel, after(positions, found.steps), edit found.obstacles)
  found
}

// A night forward parks points that are on their old channels. A roll-back goes by those first too,
// so that a point that one leaves parked isn't on a spare that the other needs for its neighbor.
fn ask_planner(hotel: Site, positions: [Position]) -> Plan {
  planner.plan(hotel, positions, [:old_channel, :present_channel])
}

// Stage 4, for the points that `found` leaves. Those that are home can't get in the way of it.
fn RollBack.retrace(edit self, hotel: Site, positions: [Position], take found: Plan) -> Plan {
  reached = after(positions, found.steps)
  night = @night_in_reverse else night_in_reverse(hotel)
  @night_in_reverse = night

  // A point that's parked already isn't sent to another spare.
  script = night.filter(step => {
    not step.is_park(hotel) or reached[step.point].channel == hotel.origin(step.point)
  })

  (way, end) = replay(hotel, reached, script)
  if way.is_empty() { return found }

  rest = search(hotel, end)
  Plan { steps: found.steps + follow(hotel, reached, way) + rest.steps, obstacles: rest.obstacles }
}

// The steps that undo a night in which nothing fails, starting with its last.
fn night_in_reverse(take hotel: Site) -> List<Step> {
  hotel.direction = :forward
  var positions = hotel.points.map(point => Position { channel: point.old_channel })
  var undoing = List<Step>()
  loop {
    steps = planner.plan(hotel, positions).steps
    if steps.is_empty() { return undoing.reversed() }

    for step in steps {
      undoing.push(Step { ..step, to: positions[step.point].channel })
      positions[step.point].channel = step.to
    }
  }
}

// Brings home the same points as `way`, which is known to work, but which may park a point whose
// circular wait is already broken. Such a park is put off until nothing else can be done.
fn follow(hotel: Site, start: [Position], way: [Step]) -> List<Step> {
  var positions = with_only(start, Set.of(way.map(step => step.point))), steps = List<Step>()
  var parks = way.filter(step => step.is_park(hotel))
  loop {
    parks.retain(park => positions[park.point] == start[park.point])
    var next = search(hotel, positions).steps
    if next.is_empty() { next = break_cycles(hotel, positions, parks) }
    if next.is_empty() { next = parks.first_items(1) }
    if next.is_empty() { return steps }

    positions = after(positions, next)
    steps += next
  }
}

// Makes those of `parks` that break a cycle, and sends home the points that they free. None takes a
// spare that an earlier one may still need.
fn break_cycles(hotel: Site, positions: [Position], parks: [Step]) -> List<Step> {
  var rehearsal = Rehearsal.new(hotel, positions), put_off = Backlog.new()
  for park in parks {
    if is_home(hotel, rehearsal.positions, park.point) { continue }
    if not put_off.holds_up(hotel, park)
        and can_park(hotel, rehearsal.positions, park)
        and is_on_cycle(hotel, rehearsal.positions, park.point) {
      rehearsal.park(park)
    } else {
      put_off.add(park)
    }
  }

  rehearsal.steps
}
