import random
import ./samples { add_copies, hotel_of, hotel_with_rivals, random_hotel, rolled_back }
import ./site { Channel, Point, PointId }
import ./site_file
import ./spectrum_model { mhz_20, mhz_40 }
import ./radio { Radio }
import ./wait_model { group_of, is_on_cycle, rivals_in }

type Count = Int where 2 <= it <= 60
type Channels = Int where 2 <= it <= 5
type Spares = Int where 0 <= it <= 4

// The hotel that staff would get by exchanging the two plans in the site file.
fn with_plans_exchanged(hotel: Site) -> Site {
  var exchanged = Site.new(hotel.spare_channels)
  _ = add_copies(edit exchanged, hotel, (_, point) => Point {
    ..point,
    old_channel: point.new_channel,
    new_channel: point.old_channel,
  })

  exchanged
}

test "a roll-back gets as far as a night would with the two plans exchanged" (
  seed: u32,
  count: Count,
  channel_count: Channels,
  spares: Spares,
  has_used_spare: Bool,
) {
  others: List<Channel> = if has_used_spare { [2] } else { [] }
  hotel = random_hotel(seed, count, channel_count, spares, other_spares: others)
  back = Forecast.new(rolled_back(hotel)).report
  by_hand = Forecast.new(with_plans_exchanged(hotel)).report
  expect back.entries.count(entry => entry.outcome is :completed)
    >= by_hand.entries.count(entry => entry.outcome is :completed)
  if by_hand.is_complete() { expect back == by_hand }
}

fn printed_roll_back(hotel: Site) -> Text {
  expected = Forecast.new(rolled_back(hotel))
  expected.moves + expected.report.render()
}

test "of two neighbors that shared an old channel, only one goes back to it" {
  expect printed_roll_back(hotel_of([(1, 2), (1, 3)], [(0, 1)], [9])) == """
    move a: 2 -> 1
    completed: 1
      a: channel 1
    parked: 0
    unmoved: 1
      b: channel 3 (wants 1, but a is in the way)
    unconfirmed: 0

    """
}

test "the other neighbor goes back if the first can't move" {
  hotel = hotel_of([(1, 2), (1, 3)], [(0, 1)], rooms: [[0]])
  expect printed_roll_back(hotel) == """
    move b: 3 -> 1
    completed: 1
      b: channel 1
    parked: 0
    unmoved: 1
      a: channel 2 (wants 1, but it's the only working point for room 101)
    unconfirmed: 0

    """
}

test "nobody is parked for a circular wait that also waits for a point on its old channel" {
  hotel = hotel_of([(1, 2), (2, 1), (2, 2)], [(0, 1), (1, 2)], [9])
  expect printed_roll_back(hotel) == """
    completed: 1
      c: channel 2
    parked: 0
    unmoved: 2
      a: channel 2 (wants 1, but b is in the way)
      b: channel 1 (wants 2, but c is in the way)
    unconfirmed: 0

    """
}

test "a point that's parked keeps its old channel from a neighbor that shared it" {
  hotel = hotel_of([(1, 2), (2, 1), (1, 3)], [(0, 1), (1, 2), (0, 2)], [9])
  expect printed_roll_back(hotel) == """
    park a: 2 -> 9
    move b: 1 -> 2
    move a: 9 -> 1
    completed: 2
      a: channel 1
      b: channel 2
    parked: 0
    unmoved: 1
      c: channel 3 (wants 1, but a is in the way)
    unconfirmed: 0

    """
}

test "a point isn't sent back to a channel that it doesn't support, and nobody is parked for it" {
  limited = Radio { ..mhz_20, channels: [40, 149] }
  hotel = hotel_of([(36, 40), (40, 36)], [(0, 1)], [149], radios: [limited, mhz_20])
  expect printed_roll_back(hotel) == """
    completed: 0
    parked: 0
    unmoved: 2
      a: channel 40 (wants 36, but it doesn't support that channel)
      b: channel 36 (wants 40, but a is in the way)
    unconfirmed: 0

    """
}

// c and d swap channels. a shared c's old channel, and b shared d's.
const swap_with_rivals: [(Channel, Channel)] = [(40, 36), (48, 36), (40, 48), (48, 40)]

test "points that wait only for each other go back, however their rivals are listed" {
  pairs = each([(0, 2), (0, 3), (1, 2), (1, 3), (2, 3)], [(3, 1), (3, 0), (2, 1), (2, 0), (2, 3)])
  spares: [Channel] = [100, 104, 108, 112, 149, 153, 157, 161]
  interference = pairs.map(((a, b)) => (PointId(a), PointId(b)))
  expect printed_roll_back(hotel_of(swap_with_rivals, interference, spares[..each(8, 1)])) == """
    park c: 48 -> 100
    move d: 40 -> 48
    move c: 100 -> 40
    completed: 2
      c: channel 40
      d: channel 48
    parked: 0
    unmoved: 2
      a: channel 36 (wants 40, but c is in the way)
      b: channel 36 (wants 48, but d is in the way)
    unconfirmed: 0

    """
}

fn reasons_in_roll_back(hotel: Site) -> List<Text> {
  expected = Forecast.new(rolled_back(hotel))
  expect expected.moves == ""
  expected.report.entries.map(entry => entry.remark.cut_text(", but ").1 else panic("no reason"))
}

// A ring of six points, in which a and d are also neighbors.
const ring: [(PointId, PointId)] = [(0, 1), (0, 3), (0, 5), (1, 2), (2, 3), (3, 4), (4, 5)]

test "rivals on a circular wait are named, since no spare could help" {
  plain = hotel_of([(40, 36), (44, 40), (48, 44), (40, 48), (52, 40), (36, 52)], ring, [
    149, 153, 157, 161,
  ])
  wide = hotel_of(
    [(44, 36), (52, 44), (60, 52), (48, 60), (100, 44), (36, 100)],
    ring,
    [149, 157],
    radios: List.filled(6, mhz_40),
  )
  expect reasons_in_roll_back(each(plain, wide))
    .all(reason => reason == "a and d overlap in the old plan")
}

test "of several pairs of rivals, the first in the old plan is named" {
  contents = """
    \{"old_plan": \{"g": 48, "h": 36, "a": 40, "b": 44, "c": 48, "d": 52, "e": 40, "f": 56},
     "new_plan": \{"g": 56, "h": 48, "a": 36, "b": 40, "c": 44, "d": 48, "e": 52, "f": 40},
     "interference": \{"a": ["b", "e", "h"], "b": ["c"], "c": ["d", "g"], "d": ["e"], "e": ["f"],
                      "f": ["g"], "g": ["h"]},
     "coverage": \{"g": [], "h": [], "a": [], "b": [], "c": [], "d": [], "e": [], "f": []},
     "spare_channels": [149, 153, 157, 161, 165]}
    """
  expect reasons_in_roll_back(site_file.parse(contents, []))
    .all(reason => reason == "g and c overlap in the old plan")
}

test "the spares are blamed if a circular wait's rivals are outside its group" {
  no_spare = "no spare channel was found to break its circular wait"
  expect reasons_in_roll_back(hotel_of(swap_with_rivals, [(0, 2), (0, 3), (1, 2), (1, 3), (2, 3)]))
    == ["d is in the way", "c is in the way", no_spare, no_spare]
}

test "a circular wait is put down to its group's first rivals, or else to spares that would help" (
  seed: u32,
  count: Count,
  channel_count: Channels,
  spares: Spares,
) {
  var rng = random.new(u64(seed))
  for _ in 0..20 {
    hotel = hotel_with_rivals(edit rng, count, channel_count, spares)
    entries = Forecast.new(hotel).report.entries
    channels = entries.map(entry => entry.channels[0])
    for id, entry in entries {
      if entry.outcome is :completed or entry.remark.ends_with(" is in the way") { continue }
      expect is_on_cycle(hotel, channels, id)
      if rivals_in(hotel, group_of(hotel, channels, id)) is [(a, b), ..] {
        expect entry.remark.ends_with("but p{a} and p{b} overlap in the old plan")
      } else {
        expect entry.remark.contains("but no spare channel") and spares < channel_count - 1
      }
    }
  }
}
