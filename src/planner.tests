import random
import ./samples { add_copies, hotel_of, mixed_hotel, random_hotel }
import ./planning { Step }
import ./site { Channel, Point }
import ./spectrum_model { ghz_2_4, mhz_20, mhz_40, mhz_80 }
import ./radio { Radio }
import ./wait_model { overlapped, target_of }

type Count = Int where 2 <= it <= 40
type Channels = Int where 2 <= it <= 5
type Spares = Int where 0 <= it <= 2

fn old_positions(hotel: Site) -> List<Position> {
  hotel.points.map(point => Position { channel: point.old_channel })
}

fn steps_for(hotel: Site) -> Text {
  plan(hotel, old_positions(hotel)).steps
    .map(step => "{hotel.points[step.point].name}{step.to}")
    .join(" ")
}

test "a chain is moved from its free end, with no parking" {
  expect steps_for(hotel_of([(1, 2), (2, 3), (3, 4)], [(0, 1), (1, 2)], [9])) == "c4 b3 a2"
}

test "a circular wait is broken by parking one point" {
  triangle = hotel_of([(1, 2), (2, 3), (3, 1)], [(0, 1), (1, 2), (2, 0)], [9])
  expect steps_for(triangle) == "a9 c1 b3 a2"
}

test "a spare that a neighbor is on, or wants, is passed over" {
  hotel = hotel_of([(1, 2), (2, 1), (8, 8)], [(0, 1), (0, 2)], [2, 8, 9])
  expect steps_for(hotel) == "a9 b1 a2"
}

test "with no spare, a cycle and those that wait for it stay where they are" {
  hotel = hotel_of([(3, 1), (1, 2), (2, 1), (5, 6)], [(0, 1), (1, 2)])
  expect plan(hotel, old_positions(hotel)) == Plan {
    steps: [Step { point: 3, to: 6 }],
    obstacles: Map.of_pairs([(0, :waits_for(1)), (1, :no_spare), (2, :no_spare)]),
  }
}

test "nobody is parked for a cycle that also waits for a point that can't move" {
  hotel = hotel_of([(1, 2), (2, 1), (2, 3)], [(0, 1), (0, 2)], [9])
  var positions = old_positions(hotel)
  positions[2].can_move = false
  expect plan(hotel, positions) == Plan {
    steps: [],
    obstacles: Map.of_pairs([(0, :waits_for(2)), (1, :waits_for(0)), (2, :cannot_move)]),
  }
}

test "a point on a channel that doesn't fit it can be on a circular wait, and is parked" {
  hotel = hotel_of([(165, 36), (36, 52), (1, 6)], [(0, 1), (0, 2)], [13, 100], radios: [
    mhz_80,
    mhz_80,
    ghz_2_4,
  ])
  expect steps_for(hotel) == "a100 b52 a36 c6"
}

pub fn check_steps(hotel: Site, positions: [Position], found: Plan) {
  wanted = List.filled_by(hotel.points.size, id => target_of(hotel, id))
  var channels = positions.map(position => position.channel)
  for step in found.steps {
    point = hotel.points[step.point]
    expect positions[step.point].can_move and spectrum_model.supports(point.radio, step.to)
    expect overlapped(hotel, channels, step.point, step.to).is_empty()
    if step.to != wanted[step.point] or hotel.direction is :forward {
      expect overlapped(hotel, wanted, step.point, step.to).is_empty()
    }

    if step.to != wanted[step.point] {
      expect hotel.spare_channels.has(step.to)
        and wait_model.is_on_cycle(hotel, channels, step.point)
    }

    channels[step.point] = step.to
  }

  for id, target in wanted {
    expect channels[id] == if found.obstacles.has(id) { positions[id].channel } else { target }
    match found.obstacles.get(id) else continue {
      :cannot_move => expect not positions[id].can_move
      :waits_for(holder) => expect overlapped(hotel, channels, id, target).has(holder)
      :no_spare | :rivals(_, _) => expect wait_model.is_on_cycle(hotel, channels, id)
      :gives_way_to(_) => panic("no search gives this obstacle")
    }
  }
}

test "steps never clash, park only on a cycle, and leave nobody parked" (
  seed: u32,
  count: Count,
  channel_count: Channels,
  spares: Spares,
  fixed: u8,
) {
  hotel = random_hotel(seed, count, channel_count, spares)
  var positions = old_positions(hotel)
  if fixed < count { positions[fixed].can_move = false }
  check_steps(hotel, positions, plan(hotel, positions))
}

test "steps keep the rules with mixed radios, even if some are on channels that don't fit them" (
  seed: u32,
  count: Count,
  fixed: u8,
  strays: List<(u8, Channel)>,
) {
  hotel = mixed_hotel(seed, count)
  var positions = old_positions(hotel)
  if fixed < count { positions[fixed].can_move = false }
  for (point, channel) in strays {
    if point < count { positions[point].channel = channel }
  }

  check_steps(hotel, positions, plan(hotel, positions))
}

// Spares that add nothing: channels that the plans may use, and repeats of the first unused one.
fn poor_spares(picks: [u8]) -> List<Channel> {
  choices: [Channel] = [1, 2, 3, 101]
  picks.map(pick => choices[pick % 4])
}

test "one spare is enough for a plan that permutes the channels" (
  seed: u32,
  count: Count,
  channel_count: Channels,
  others: List<u8>,
) {
  hotel = random_hotel(
    seed,
    count,
    channel_count,
    1,
    is_rotation: true,
    other_spares: poor_spares(others),
  )
  expect plan(hotel, old_positions(hotel)).obstacles.is_empty()
}

test "any plan can be reached with one spare fewer than the old plan has channels" (
  seed: u32,
  channel_count: Channels,
  others: List<u8>,
) {
  hotel =
    random_hotel(seed, 1000, channel_count, channel_count - 1, other_spares: poor_spares(others))
  expect plan(hotel, old_positions(hotel)).obstacles.is_empty()
}

// The planner only finds this hotel's way through if it ignores the first two spares.
fn misled_by_used_spares() -> Site {
  hotel_of(
    [(2, 3), (2, 1), (3, 2), (1, 2), (2, 3), (3, 2), (2, 3), (1, 2), (1, 1)],
    [
      (3, 0),
      (3, 1),
      (4, 2),
      (5, 0),
      (5, 1),
      (5, 4),
      (6, 2),
      (6, 3),
      (6, 5),
      (7, 1),
      (7, 4),
      (7, 6),
      (8, 4),
      (8, 6),
    ],
    [1, 2, 101, 102],
  )
}

test "enough spares are still enough if channels that the plans use are listed too" {
  hotel = misled_by_used_spares()
  expect plan(hotel, old_positions(hotel)).obstacles.size == 0
}

// Gives each point of `plain` the same radio, and each of its channels one of `apart`. Then it adds
// the other band's points and spares from `mixed`, and has the two bands interfere at random.
fn in_two_bands(plain: Site, radio: Radio, apart: [Channel], mixed: Site, seed: u32) -> Site {
  var rng = random.new(u64(seed)), unused = copy apart, real = Map<Channel, Channel>()
  rng.shuffle(edit unused)
  planned = plain.points.flat_map(point => [point.old_channel, point.new_channel])
  for channel in Set.of(planned + plain.spare_channels) {
    real[channel] = unused.pop() else panic("the band has too few channels")
  }

  var spares = plain.spare_channels.filter_map(spare => real.get(spare))
    + mixed.spare_channels.filter(spare => (spare > 13) != (radio.band is :ghz_5))
  rng.shuffle(edit spares)

  var hotel = Site.new(spares)
  others = add_copies(edit hotel, mixed, (id, point) => {
    if point.radio.band == radio.band { none } else { Point { ..point, name: "other {id}" } }
  })

  in_band = add_copies(edit hotel, plain, (_, point) => {
    [old_channel, new_channel] = [point.old_channel, point.new_channel].filter_map(
      channel => real.get(channel)
    ) else panic("every planned channel has a real one")
    Point { ..point, old_channel, new_channel, radio }
  })

  for point in in_band {
    if rng.choice(others) is some(other) { hotel.add_interference(point, other) }
  }

  hotel
}

fn check_band_gets_home(plain: Site, radio: Radio, apart: [Channel], seed: u32) {
  hotel = in_two_bands(plain, radio, apart, mixed_hotel(seed, 1000), seed)
  obstacles = plan(hotel, old_positions(hotel)).obstacles
  expect obstacles.count((id, _) => hotel.points[id].radio.band == radio.band) == 0
}

test "enough spares at 5 GHz are enough whatever is at 2.4 GHz" (
  seed: u32,
  channel_count: Channels,
  is_rotation: Bool,
  others: List<u8>,
) {
  spares = if is_rotation { 1 } else { channel_count - 1 }
  plain = random_hotel(seed, 300, channel_count, spares, is_rotation, poor_spares(others))
  check_band_gets_home(plain, mhz_40, [36, 48, 52, 64, 100, 112, 116, 144, 149, 161], seed)
}

// This band has only four channels that don't overlap.
test "enough spares at 2.4 GHz are enough whatever is at 5 GHz" (
  seed: u32,
  is_rotation: Bool,
  others: List<u8>,
) {
  channel_count = if is_rotation { 3 } else { 2 }
  plain = random_hotel(seed, 300, channel_count, 1, is_rotation, poor_spares(others))
  check_band_gets_home(plain, ghz_2_4, [1, 5, 9, 13], seed)
}

test "one band can park on a channel that the plans use, while the other has to ignore those" {
  var swaps = Site.new([9])
  _ = swaps.add_point("distant", 9, 9, ghz_2_4)
  for _ in 0..10 {
    first = swaps.add_point("first", 1, 5, ghz_2_4)
    second = swaps.add_point("second", 5, 1, ghz_2_4)
    swaps.add_interference(first, second)
  }

  seed = u32(each(0..20))
  hotel = in_two_bands(misled_by_used_spares(), mhz_80, [36, 52, 100, 116, 149], swaps, seed)
  expect plan(hotel, old_positions(hotel)).obstacles.size == 0
}

// Searches every order of moves in which a point goes home directly or by way of one spare.
fn is_solvable(hotel: Site) -> Bool {
  var unvisited: List<List<Channel>> = [hotel.points.map(point => point.old_channel)]
  var seen = Set<List<Channel>>()
  goal = hotel.points.map(point => point.new_channel)
  while unvisited.pop() is some(channels) {
    if channels == goal { return true }
    for id, point in hotel.points {
      if channels[id] == point.new_channel { continue }
      var choices: List<Channel> = [point.new_channel]
      if channels[id] == point.old_channel { choices.extend(hotel.spare_channels) }
      for to in choices {
        if point.neighbors.any(other => channels[other] == to) { continue }
        var next = copy channels
        next[id] = to
        if seen.add(next) { unvisited.push(next) }
      }
    }
  }

  false
}

// The planner is greedy, so with a single spare it can miss an order that a full search finds.
test "it solves nearly all the small, dense hotels that a full search can" {
  spares = each(1, 2)
  var missed = 0
  for seed in 0..200 {
    hotel = random_hotel(u32(seed), 10, 4, spares)
    if not plan(hotel, old_positions(hotel)).obstacles.is_empty() and is_solvable(hotel) {
      missed += 1
    }
  }

  expect missed <= if spares == 1 { 5 } else { 0 }
}
