// Follows the planner's steps while moves overlap, fail or are left over from another night.
import ./planner
import ./planning { Obstacle, Position, Step }
import ./roll_back { RollBack }
import ./scripts { best_plan, count_stale_parks, for_this_plan, is_finished, replay }
import ./site { PointId, Site }
import ./waiting { Backlog }

pub type Schedule {
  positions: List<Position> = [],  // as of the last update
  chosen: List<Step>,              // keeps finished steps too, in case a move is undone
  shelved: List<Step> = [],        // earlier steps for the points that those don't bring home
  pub readonly remaining: List<Step> = [],
  pub readonly obstacles: Map<PointId, Obstacle> = Map(),
  stale_parks: Size = 0,  // those that were kept, since planning afresh did worse
  roll_back: RollBack = RollBack.new(),
}

// `script` is an earlier run's, which is taken up if it still fits the hotel.
pub fn Schedule.new(take script: List<Step> = []) -> Schedule { Schedule { chosen: script } }

// What a later run needs in order to carry on.
pub fn Schedule.script(self) -> List<Step> { @chosen + @shelved }

// Keeps to the same steps while they still work, since planning afresh from halfway can miss the
// way home for points that are already parked.
pub fn Schedule.update(edit self, hotel: Site, take positions: List<Position>) {
  if positions == @positions { return }

  is_routine = positions.map(at => at.can_move) == @positions.map(at => at.can_move)
  steps = @chosen.filter(step => not is_finished(hotel, positions, step))
  if is_routine
      and not steps.is_empty()
      and replay(hotel, positions, steps).0 == steps
      and count_stale_parks(hotel, positions, steps) <= @stale_parks {
    @remaining = steps
  } else {
    @replan(hotel, positions)
  }

  @stale_parks = count_stale_parks(hotel, positions, @remaining)
  @positions = positions
}

// Steps that can't be taken now are kept for later. They'll still fit, since the new steps end with
// all their points home, and a point that's home is in nobody's way but a rival's.
fn Schedule.replan(edit self, hotel: Site, positions: [Position]) {
  script = for_this_plan(hotel, @script())
  finished = script.filter(step => is_finished(hotel, positions, step))
  unfinished = script.filter(step => not is_finished(hotel, positions, step))
  best = match hotel.direction {
    :forward => best_plan(hotel, positions, unfinished, from => planner.plan(hotel, from))
    :back => @roll_back.plan(hotel, positions, unfinished)
  }

  moved = Set.of(best.steps.map(step => step.point))
  @chosen = finished + best.steps
  @shelved = unfinished.filter(step => not moved.has(step.point))
  (@remaining, @obstacles) = (best.steps, best.obstacles)
}

// The steps that needn't wait for an earlier one to start.
pub fn Schedule.due(self, hotel: Site) -> List<Step> {
  var due = List<Step>(), earlier = Backlog.new()
  for step in @remaining {
    if not earlier.holds_up(hotel, step) { due.push(step) }
    earlier.add(step)
  }

  due
}
