import ./samples { hotel_of, is_on_cycle, mixed_hotel, overlapped, random_hotel }
import ./spectrum_model { ghz_2_4, mhz_80 }

type Count = Int where 2 <= it <= 40
type Channels = Int where 2 <= it <= 5
type Spares = Int where 0 <= it <= 2

fn old_positions(hotel: Site) -> List<Position> {
  hotel.points.map(point => Position { channel: point.old_channel })
}

fn steps_for(hotel: Site) -> Text {
  plan(hotel, old_positions(hotel)).steps
    .map(step => "{hotel.points[step.point].name}{step.to}")
    .join(" ")
}

test "a chain is moved from its free end, with no parking" {
  expect steps_for(hotel_of([(1, 2), (2, 3), (3, 4)], [(0, 1), (1, 2)], [9])) == "c4 b3 a2"
}

test "a circular wait is broken by parking one point" {
  triangle = hotel_of([(1, 2), (2, 3), (3, 1)], [(0, 1), (1, 2), (2, 0)], [9])
  expect steps_for(triangle) == "a9 c1 b3 a2"
}

test "a spare that a neighbor is on, or wants, is passed over" {
  hotel = hotel_of([(1, 2), (2, 1), (8, 8)], [(0, 1), (0, 2)], [2, 8, 9])
  expect steps_for(hotel) == "a9 b1 a2"
}

test "with no spare, a cycle and those that wait for it stay where they are" {
  hotel = hotel_of([(3, 1), (1, 2), (2, 1), (5, 6)], [(0, 1), (1, 2)])
  expect plan(hotel, old_positions(hotel)) == Plan {
    steps: [Step { point: 3, to: 6 }],
    obstacles: Map.of_pairs([(0, :waits_for(1)), (1, :no_spare), (2, :no_spare)]),
  }
}

test "nobody is parked for a cycle that also waits for a point that can't move" {
  hotel = hotel_of([(1, 2), (2, 1), (2, 3)], [(0, 1), (0, 2)], [9])
  var positions = old_positions(hotel)
  positions[2].can_move = false
  expect plan(hotel, positions) == Plan {
    steps: [],
    obstacles: Map.of_pairs([(0, :waits_for(2)), (1, :waits_for(0)), (2, :cannot_move)]),
  }
}

test "a point on a channel that doesn't fit it can be on a circular wait, and is parked" {
  hotel = hotel_of([(165, 36), (36, 52), (1, 6)], [(0, 1), (0, 2)], [13, 100], tuners: [
    mhz_80,
    mhz_80,
    ghz_2_4,
  ])
  expect steps_for(hotel) == "a100 b52 a36 c6"
}

fn check_steps(hotel: Site, positions: [Position]) {
  found = plan(hotel, positions)
  wanted = hotel.points.map(point => point.new_channel)
  var channels = positions.map(position => position.channel)
  for step in found.steps {
    point = hotel.points[step.point]
    expect positions[step.point].can_move and spectrum_model.supports(point.tuner, step.to)
    expect overlapped(hotel, channels, step.point, step.to).is_empty()
    expect overlapped(hotel, wanted, step.point, step.to).is_empty()
    if step.to != point.new_channel {
      expect hotel.spare_channels.has(step.to) and is_on_cycle(hotel, channels, step.point)
    }

    channels[step.point] = step.to
  }

  for id, point in hotel.points {
    expect channels[id]
      == if found.obstacles.has(id) { positions[id].channel } else { point.new_channel }
    match found.obstacles.get(id) else continue {
      :cannot_move => expect not positions[id].can_move
      :waits_for(holder) => expect overlapped(hotel, channels, id, point.new_channel).has(holder)
      :no_spare => expect is_on_cycle(hotel, channels, id)
    }
  }
}

test "steps never clash, park only on a cycle, and leave nobody parked" (
  seed: u32,
  count: Count,
  channel_count: Channels,
  spares: Spares,
  fixed: u8,
) {
  hotel = random_hotel(seed, count, channel_count, spares)
  var positions = old_positions(hotel)
  if fixed < count { positions[fixed].can_move = false }
  check_steps(hotel, positions)
}

test "steps keep the rules with mixed radios, even if some are on channels that don't fit them" (
  seed: u32,
  count: Count,
  fixed: u8,
  strays: List<(u8, Channel)>,
) {
  hotel = mixed_hotel(seed, count)
  var positions = old_positions(hotel)
  if fixed < count { positions[fixed].can_move = false }
  for (point, channel) in strays {
    if point < count { positions[point].channel = channel }
  }

  check_steps(hotel, positions)
}

// Spares that add nothing: channels that the plans may use, and repeats of the first unused one.
fn poor_spares(picks: [u8]) -> List<Channel> {
  choices: [Channel] = [1, 2, 3, 101]
  picks.map(pick => choices[pick % 4])
}

test "one spare is enough for a plan that permutes the channels" (
  seed: u32,
  count: Count,
  channel_count: Channels,
  others: List<u8>,
) {
  hotel = random_hotel(
    seed,
    count,
    channel_count,
    1,
    is_rotation: true,
    other_spares: poor_spares(others),
  )
  expect plan(hotel, old_positions(hotel)).obstacles.is_empty()
}

test "any plan can be reached with one spare fewer than the old plan has channels" (
  seed: u32,
  channel_count: Channels,
  others: List<u8>,
) {
  hotel =
    random_hotel(seed, 1000, channel_count, channel_count - 1, other_spares: poor_spares(others))
  expect plan(hotel, old_positions(hotel)).obstacles.is_empty()
}

test "enough spares are still enough if channels that the plans use are listed too" {
  hotel = hotel_of(
    [(2, 3), (2, 1), (3, 2), (1, 2), (2, 3), (3, 2), (2, 3), (1, 2), (1, 1)],
    [
      (3, 0),
      (3, 1),
      (4, 2),
      (5, 0),
      (5, 1),
      (5, 4),
      (6, 2),
      (6, 3),
      (6, 5),
      (7, 1),
      (7, 4),
      (7, 6),
      (8, 4),
      (8, 6),
    ],
    [1, 2, 101, 102],
  )
  expect plan(hotel, old_positions(hotel)).obstacles.size == 0
}

// Searches every order of moves in which a point goes home directly or by way of one spare.
fn is_solvable(hotel: Site) -> Bool {
  var unvisited: List<List<Channel>> = [hotel.points.map(point => point.old_channel)]
  var seen = Set<List<Channel>>()
  goal = hotel.points.map(point => point.new_channel)
  while unvisited.pop() is some(channels) {
    if channels == goal { return true }
    for id, point in hotel.points {
      if channels[id] == point.new_channel { continue }
      var choices: List<Channel> = [point.new_channel]
      if channels[id] == point.old_channel { choices.extend(hotel.spare_channels) }
      for to in choices {
        if point.neighbors.any(other => channels[other] == to) { continue }
        var next = copy channels
        next[id] = to
        if seen.add(next) { unvisited.push(next) }
      }
    }
  }

  false
}

// The planner is greedy, so with a single spare it can miss an order that a full search finds.
test "it solves nearly all the small, dense hotels that a full search can" {
  spares = each(1, 2)
  var missed = 0
  for seed in 0..200 {
    hotel = random_hotel(u32(seed), 10, 4, spares)
    if not plan(hotel, old_positions(hotel)).obstacles.is_empty() and is_solvable(hotel) {
      missed += 1
    }
  }

  expect missed <= if spares == 1 { 5 } else { 0 }
}
