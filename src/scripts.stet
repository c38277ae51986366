// A script is a list of steps that were chosen earlier, in this run or on another night. The hotel
// may have changed since, so a script is tried on paper before it's relied on.
import ./parking { can_park }
import ./planning { Plan, Position, Step }
import ./site { Site }
import ./waiting { is_clear, wait_graph }

// Leaves out the points whose target has changed since the script was saved.
pub fn for_this_plan(hotel: Site, script: [Step]) -> List<Step> {
  steps = Set.of(script)
  script.filter(step => steps.has(Step.home(hotel, step.point)))
}

pub fn is_finished(hotel: Site, positions: [Position], step: Step) -> Bool {
  channel = positions[step.point].channel
  channel == step.to or channel == hotel.target(step.point)
}

// Returns the steps that can be done without leaving a point anywhere but home, and where they
// lead.
pub fn replay(hotel: Site, start: [Position], script: [Step]) -> (List<Step>, List<Position>) {
  var candidates = copy script
  loop {
    var steps = List<Step>(), positions = copy start
    for step in candidates {
      if not is_possible(hotel, positions, step) { continue }
      positions[step.point].channel = step.to
      steps.push(step)
    }

    candidates = steps.filter(step => positions[step.point].channel == hotel.target(step.point))
    if candidates.size == steps.size { return (steps, positions) }
  }
}

fn is_possible(hotel: Site, positions: [Position], step: Step) -> Bool {
  if not positions[step.point].can_move or is_finished(hotel, positions, step) { return false }
  if step.is_park(hotel) {
    can_park(hotel, positions, step)
  } else {
    is_clear(hotel, positions, step)
  }
}

// Does what it can of the script and plans on from there, unless starting afresh does better.
pub fn best_plan(
  hotel: Site,
  positions: [Position],
  script: [Step],
  plan_from: fn([Position]) -> Plan,
) -> Plan {
  fresh = plan_from(positions)
  (steps, reached) = replay(hotel, positions, script)
  if steps.is_empty() { return fresh }

  rest = plan_from(reached)
  continued = Plan { steps: steps + rest.steps, obstacles: rest.obstacles }
  if cost(hotel, positions, fresh) < cost(hotel, positions, continued) { fresh } else { continued }
}

// Leaving a point parked is worst, then leaving one unmoved, then a stale park, and then more
// moves.
fn cost(hotel: Site, positions: [Position], plan: Plan) -> (Int, Int, Int, Int) {
  parked = plan.obstacles.keys().count(id => positions[id].channel != hotel.origin(id))
  (parked, plan.obstacles.size, count_stale_parks(hotel, positions, plan.steps), plan.steps.size)
}

// A step that parks a point is stale if something else has broken that point's circular wait.
pub fn count_stale_parks(hotel: Site, positions: [Position], steps: [Step]) -> Size {
  waits = wait_graph(hotel, positions)
  components = waits.strongly_connected_components()
  steps.count(step => step.is_park(hotel) and not waits.is_on_cycle(components, step.point))
}
