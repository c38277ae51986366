import random
import ./samples { at, hotel_of, hotel_with_rivals, mixed_hotel, random_hotel, script_bound_hotel }
import ./site { Channel }
import ./spectrum_model { mhz_80 }
import ./radio { Radio }
import ./walk { Walk, take_steps }
import ./wait_model { group_of, is_on_cycle, rivals_in, target_of }

type Count = Int where 2 <= it <= 40
type Channels = Int where 2 <= it <= 5

test "steps that don't touch are due together, and a shared spare is used in turn" {
  hotel = hotel_of([(1, 2), (2, 1), (3, 4), (4, 3), (5, 6)], [(0, 1), (2, 3), (0, 2)], [9])
  var schedule = Schedule.new()
  schedule.update(hotel, at([1, 2, 3, 4, 5]))
  expect schedule.due(hotel).has(Step { point: 4, to: 6 })
  expect schedule.due(hotel).filter(step => step.to == 9) == [Step { point: 0, to: 9 }]

  schedule.update(hotel, at([2, 1, 3, 4, 6]))
  expect schedule.due(hotel).filter(step => step.to == 9) == [Step { point: 2, to: 9 }]
}

test "spares that overlap are used in turn by neighbors" {
  on_149 = Radio { ..mhz_80, channels: [36, 52, 149] }
  on_153 = Radio { ..mhz_80, channels: [100, 116, 153] }
  hotel = hotel_of(
    [(36, 52), (52, 36), (100, 116), (116, 100)],
    [(0, 1), (2, 3), (0, 2)],
    [149, 153],
    radios: [on_149, on_149, on_153, on_153],
  )
  var schedule = Schedule.new()
  schedule.update(hotel, at([36, 52, 100, 116]))
  expect schedule.due(hotel).has(Step { point: 0, to: 149 })
  expect not schedule.due(hotel).has(Step { point: 2, to: 153 })

  schedule.update(hotel, at([52, 36, 100, 116]))
  expect schedule.due(hotel).has(Step { point: 2, to: 153 })
}

test "a move that's undone is scheduled again" {
  hotel = hotel_of([(1, 2), (2, 1)], [(0, 1)], [9])
  var schedule = Schedule.new()
  schedule.update(hotel, at([1, 2]))
  all_steps = schedule.remaining
  schedule.update(hotel, at([9, 2]))
  expect schedule.remaining == all_steps[1..]
  schedule.update(hotel, at([1, 2]))
  expect schedule.remaining == all_steps
}

test "a cycle is dropped while one of its points can't move" {
  hotel = hotel_of([(1, 2), (2, 1)], [(0, 1)], [9])
  var schedule = Schedule.new()
  schedule.update(hotel, at([1, 2]))
  schedule.update(hotel, [Position { channel: 1 }, Position { channel: 2, can_move: false }])
  expect schedule.remaining.is_empty() and schedule.obstacles.size == 2
  schedule.update(hotel, at([1, 2]))
  expect schedule.remaining.size == 3 and schedule.obstacles.is_empty()
}

test "a script isn't taken up if it parks a point on a channel that a neighbor now wants" {
  hotel = hotel_of([(1, 2), (2, 1), (3, 9)], [(0, 1), (0, 2)], [9])
  var schedule =
    Schedule.new([Step { point: 0, to: 9 }, Step { point: 1, to: 1 }, Step { point: 0, to: 2 }])
  schedule.update(hotel, at([1, 2, 3]))

  // b is parked instead, since it isn't c's neighbor.
  expect schedule.remaining.map(step => (step.point, step.to)) == [(2, 9), (1, 9), (0, 2), (1, 1)]
}

test "nobody is parked for a circular wait that someone else has broken" {
  hotel = hotel_of([(1, 2), (2, 3), (3, 1)], [(0, 1), (1, 2), (2, 0)], [9])
  var schedule = Schedule.new()
  schedule.update(hotel, at([1, 2, 3]))
  schedule.update(hotel, at([1, 2, 7]))
  expect schedule.remaining
    == [Step { point: 1, to: 3 }, Step { point: 0, to: 2 }, Step { point: 2, to: 1 }]
}

// Takes the due steps in a random order, and often restarts with only the script.
fn check_any_order(hotel: Site, seed: u32) {
  var rng = random.new(u64(seed)), kept_stale = List<Step>()
  var walk = Walk { hotel, channels: hotel.points.map(point => point.old_channel) }
  first_plan = planner.plan(hotel, at(walk.channels))
  loop {
    before = copy walk.channels
    walk.maybe_restart(edit rng)
    taken = walk.take_step(edit rng)

    // A park outlives its circular wait only if a new plan would leave behind another point.
    stale = walk.schedule.remaining.filter(step => {
      step.to != hotel.points[step.point].new_channel and not is_on_cycle(hotel, before, step.point)
    })

    if stale.any(step => not kept_stale.has(step)) {
      expect planner.plan(hotel, at(before)).obstacles
        .any((id, _) => not walk.schedule.obstacles.has(id))
    }

    kept_stale = stale
    if taken is none { break }
  }

  obstacles = walk.schedule.obstacles
  expect walk.schedule.remaining.is_empty() and obstacles.size <= first_plan.obstacles.size
  for id, point in hotel.points {
    expect walk.channels[id]
      == if obstacles.has(id) { point.old_channel } else { point.new_channel }
  }
}

test "no order of due steps and restarts gets stuck, or leaves a point parked" (
  seed: u32,
  count: Count,
  channel_count: Channels,
  is_rotation: Bool,
) {
  check_any_order(random_hotel(seed, count, channel_count, 1, is_rotation), seed)
}

// About one park in fifty has its circular wait broken by a later one that goes first.
test "a park that another has made needless is dropped" {
  check_any_order(random_hotel(u32(each(0..60)), 25, 4, 2), 0)
}

test "such a park is kept if the planner finds no other way home" {
  check_any_order(random_hotel(2150023540, 9, 4, 1), 2150023540)
}

// For a while, points stop being movable, moves overlap or are undone, and the run restarts.
// Returns where the points end up.
fn run_setbacks(hotel: Site, take channels: List<Channel>, edit rng: random.Rng) -> List<Channel> {
  var walk = Walk { hotel, channels }
  for tick in 0..1000 {
    is_calm = tick >= 60
    for point, from in copy walk.moving_from {
      if not is_calm and rng.below(2) == 0 { continue }
      if not is_calm and rng.below(4) == 0 { walk.channels[point] = from }
      _ = walk.moving_from.swap_remove(point)
    }

    var fixed = List<Int>()
    if not is_calm and rng.below(3) == 0 { fixed.push(rng.below(hotel.points.size)) }
    walk.maybe_restart(edit rng)
    _ = walk.start_step(edit rng, fixed)
    if is_calm and walk.schedule.remaining.is_empty() { break }
  }

  expect walk.schedule.script().size <= 2 * hotel.points.size
  walk.channels
}

fn check_setbacks(hotel: Site, edit rng: random.Rng) {
  start = hotel.points.map(point => point.old_channel)
  first_plan = planner.plan(hotel, at(start))
  channels = run_setbacks(hotel, start, edit rng)
  for id, point in hotel.points {
    expect channels[id] == point.new_channel
      or (channels[id] == point.old_channel and first_plan.obstacles.has(id))
  }
}

// Whether planning afresh from partway through would leave more points behind. That's rare.
fn needs_its_script(hotel: Site) -> Bool {
  var channels = hotel.points.map(point => point.old_channel)
  first_plan = planner.plan(hotel, at(channels))
  for step in first_plan.steps {
    channels[step.point] = step.to
    if planner.plan(hotel, at(channels)).obstacles.size > first_plan.obstacles.size { return true }
  }

  false
}

test "setbacks that pass leave nobody parked, and keep nobody from home" (seed: u32) {
  var rng = random.new(u64(seed))
  for attempt in 0..100 {
    hotel = random_hotel(u32(rng.below(1 << 32)), 16, 5, 1 + rng.below(2))
    if attempt == 0 or needs_its_script(hotel) { check_setbacks(hotel, edit rng) }
  }
}

test "with mixed radios, no order of due steps, restarts or setbacks leaves a point parked" (
  seed: u32,
  count: Count,
) {
  hotel = mixed_hotel(seed, count)
  check_any_order(hotel, seed)
  var rng = random.new(u64(seed))
  check_setbacks(hotel, edit rng)
}

test "a point that stays down doesn't hold up a tangle that it's no part of" {
  var hotel = script_bound_hotel()
  bystander = hotel.add_point("bystander", 1, 2)
  var positions = at(hotel.points.map(point => point.old_channel)), schedule = Schedule.new()
  fails_at = each(0..12)
  for tick in 0..20 {
    if tick == fails_at { positions[bystander].can_move = false }
    schedule.update(hotel, positions)
    step = schedule.remaining.first_where(step => step.point != bystander) else break
    positions[step.point].channel = step.to
  }

  for id in 0..bystander { expect positions[id].channel == hotel.points[id].new_channel }
}

// Turns round several times partway, and then has to get every point home.
fn check_turns(take hotel: Site, seed: u32) {
  var rng = random.new(u64(seed)), channels = hotel.points.map(point => point.old_channel)
  for _ in 0..=rng.below(4) {
    take_steps(hotel, edit channels, rng.below(channels.size), edit rng)
    hotel.direction = if hotel.direction is :back { :forward } else { :back }
  }

  take_steps(hotel, edit channels, 2 * channels.size, edit rng)
  expect channels == List.filled_by(channels.size, id => target_of(hotel, id))
}

test "spares that are enough for any plan are enough however often the direction changes" (
  seed: u32,
  channel_count: Channels,
) {
  check_turns(random_hotel(seed, 60, channel_count, channel_count - 1), seed)
}

// These fail if a roll-back parks by the channels that points are on.
test "one spare is enough to turn round partway through a rotation of three channels" {
  seed = u32(each(0..40))
  check_turns(random_hotel(seed, 100, 3, 1, is_rotation: true), seed)
}

test "setbacks that pass leave nobody parked in a roll-back, though the old plan overlaps" (
  seed: u32,
) {
  var rng = random.new(u64(seed))
  for _ in 0..10 {
    hotel = hotel_with_rivals(edit rng, 12, 4, 3)
    channels = run_setbacks(hotel, hotel.points.map(point => point.new_channel), edit rng)
    expect not channels.any(channel => hotel.spare_channels.has(channel))
  }
}

test "with enough spares, a point stays only if its group has rivals or one that can't move" (
  seed: u32,
) {
  set_time_limit(120s)
  var rng = random.new(u64(seed))
  for _ in 0..100 {
    (count, channel_count) = (2 + rng.below(39), 2 + rng.below(5))
    hotel = hotel_with_rivals(edit rng, count, channel_count, channel_count - 1)
    fixed = List.filled_by(rng.below(2), _ => rng.below(count))
    var channels = hotel.points.map(point => point.new_channel)
    take_steps(hotel, edit channels, 2 * count, edit rng, fixed)
    for id, point in hotel.points {
      if channels[id] == point.old_channel { continue }
      group = group_of(hotel, channels, id)
      expect channels[id] == point.new_channel
      expect not rivals_in(hotel, group).is_empty() or fixed.any(other => group.has(other))
    }
  }
}
