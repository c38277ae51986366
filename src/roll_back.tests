import random
import ./forecast { Forecast }
import ./planner { check_steps }
import ./samples {
  add_copies, at, hotel_of, mixed_hotel, random_hotel, rolled_back, tight_mixed_hotel,
}
import ./site { Channel, Point }
import ./spectrum_model
import ./walk { take_steps }
import ./wait_model { overlapped }

type Count = Int where 2 <= it <= 40
type Channels = Int where 2 <= it <= 5

test "a roll-back's steps keep the rules from anywhere, though neighbors overlap in the old plan" (
  seed: u32,
  count: Count,
  strays: List<(u8, Channel)>,
) {
  hotel = rolled_back(mixed_hotel(seed, count))
  var positions = hotel.points.map(point => Position {
    channel: point.new_channel,
    can_move: spectrum_model.supports(point.radio, point.old_channel),
  })

  for (point, channel) in strays { positions[Int(point) % count].channel = channel }
  check_steps(hotel, positions, search(hotel, positions))
}

test "a roll-back needs one spare fewer than either plan has channels" (
  seed: u32,
  channel_count: Channels,
) {
  // One plan has each of the drawn channels split in two.
  drawn = random_hotel(seed, 300, channel_count, channel_count - 1)
  is_old_split = each(false, true)
  var hotel = rolled_back(Site.new(drawn.spare_channels))
  _ = add_copies(edit hotel, drawn, (id, point) => {
    (few, many) = (point.old_channel, point.new_channel + channel_count * (id % 2))
    (old_channel, new_channel) = if is_old_split { (many, few) } else { (few, many) }
    Point { ..point, old_channel, new_channel }
  })

  positions = hotel.points.map(point => Position { channel: point.new_channel })
  expect search(hotel, positions).obstacles.is_empty()
}

// Checks each move that `plan --roll-back` shows, and that both it and a run reach the old plan.
fn check_roll_back(hotel: Site, edit rng: random.Rng) {
  expected = Forecast.new(hotel)
  old_plan = hotel.points.map(point => point.old_channel)
  var channels = hotel.points.map(point => point.new_channel)
  for line in expected.moves.lines() {
    [verb, label, _, "->", channel] = line.words().list() else panic("not a move: {line}")
    id = hotel.points.find_where(point => "{point.name}:" == label) else panic("no {label}")
    to = channel.to_int() else panic("not a channel: {channel}")
    expect overlapped(hotel, channels, id, to).is_empty()
    if verb == "park" {
      expect hotel.spare_channels.has(to) and overlapped(hotel, old_plan, id, to).is_empty()
      expect wait_model.is_on_cycle(hotel, channels, id)
        or not search(hotel, at(channels)).obstacles.is_empty()
    }

    channels[id] = to
  }

  expect expected.report.is_complete() and channels == old_plan

  channels = hotel.points.map(point => point.new_channel)
  take_steps(hotel, edit channels, 2 * channels.size, edit rng)
  expect channels == old_plan
}

test "a night that finishes can be rolled back with the same spares, in any order" (seed: u32) {
  set_time_limit(120s)
  var rng = random.new(u64(seed))
  for attempt in 0..40 {
    (drawn, count) = (u32(rng.below(1 << 32)), 6 + rng.below(55))
    hotel = if attempt % 2 == 0 {
      random_hotel(drawn, count, 3 + rng.below(3), 1)
    } else {
      tight_mixed_hotel(drawn, count)
    }

    if Forecast.new(hotel).report.is_complete() { check_roll_back(rolled_back(hotel), edit rng) }
  }
}

// About one retraced night in sixty has such a park.
test "a retraced night keeps a park whose circular wait is broken, if it finds no other way" {
  hotel = hotel_of(
    [(1, 5), (1, 3), (1, 4), (3, 1), (5, 2), (2, 4), (4, 3), (4, 2), (3, 4)],
    [
      (3, 2),
      (3, 0),
      (3, 1),
      (6, 2),
      (6, 3),
      (6, 5),
      (7, 5),
      (4, 0),
      (8, 7),
      (8, 6),
      (5, 1),
      (5, 4),
      (5, 3),
    ],
    [101],
  )
  var rng = random.new(u64(each(0..20)))
  check_roll_back(rolled_back(hotel), edit rng)
}

test "a night isn't retraced through a park on a neighbor's old channel" {
  // a and b swap, and c leaves the only spare free for them.
  hotel = hotel_of([(1, 2), (2, 1), (9, 3)], [(0, 1), (0, 2), (1, 2)], [9])
  expect Forecast.new(hotel).report.is_complete()

  back = Forecast.new(rolled_back(hotel))
  expect back.moves == "move c: 3 -> 9\n" and back.report.render() == """
    completed: 1
      c: channel 9
    parked: 0
    unmoved: 2
      a: channel 2 (wants 1, but no spare channel was found to break its circular wait)
      b: channel 1 (wants 2, but no spare channel was found to break its circular wait)
    unconfirmed: 0

    """
}
