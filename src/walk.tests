// Follows a schedule with no controller, taking its due steps in a random order.
import random
import ./planning { Step }
import ./samples { at }
import ./schedule { Schedule }
import ./site { Channel, PointId, Site }
import ./wait_model { overlapped }

pub data Walk {
  hotel: Site,
  channels: List<Channel>,
  schedule: Schedule = Schedule.new(),
  moving_from: Map<PointId, Channel> = Map(),  // for the steps that have started, and not ended
}

// One time in four, the run restarts with only its script.
pub fn Walk.maybe_restart(edit self, edit rng: random.Rng) {
  if rng.below(4) == 0 { @schedule = Schedule.new(@schedule.script()) }
}

// Updates the schedule, and starts one of its due steps that's clear, if there is one. The points
// in `fixed` can't move.
pub fn Walk.start_step(edit self, edit rng: random.Rng, fixed: [Int] = []) -> Step? {
  var positions = at(@channels)
  for point in fixed { positions[point].can_move = false }
  @schedule.update(@hotel, positions)

  origins = List.filled_by(@channels.size, id => @moving_from.get(id) else @channels[id])
  free = @schedule.due(@hotel).filter(step => {
    not @moving_from.has(step.point)
      and overlapped(@hotel, @channels, step.point, step.to).is_empty()
      and (@moving_from.is_empty() or overlapped(@hotel, origins, step.point, step.to).is_empty())
  })

  step = try rng.choice(free)
  expect not fixed.has(step.point)
  @moving_from[step.point] = @channels[step.point]
  @channels[step.point] = step.to
  step
}

// The same, for a step that ends at once.
pub fn Walk.take_step(edit self, edit rng: random.Rng, fixed: [Int] = []) -> Step? {
  step = try @start_step(edit rng, fixed)
  _ = @moving_from.swap_remove(step.point)
  step
}

// Takes up to `limit` steps, with no script to start from.
pub fn take_steps(
  hotel: Site,
  edit channels: List<Channel>,
  limit: Int,
  edit rng: random.Rng,
  fixed: [Int] = [],
) {
  var walk = Walk { hotel, channels }
  for _ in 0..limit {
    if walk.take_step(edit rng, fixed) is none { break }
  }

  channels = walk.channels
}
