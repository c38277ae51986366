// The hotels that several subjects share, and the reports that they end with.
import ../radio { Radio }
import ../samples { hotel_of }
import ../site { Channel, PointId, Site }
import ../spectrum_model { ghz_2_4, mhz_20, mhz_80 }

// a and b swap channels, and share a room.
pub fn swap() -> Site { hotel_of([(1, 6), (6, 1)], [(0, 1)], [11], [[0, 1]]) }

// a, b and c all interfere. a waits for b, and c stays.
pub fn chain(rooms: [List<PointId>] = [[0, 1]]) -> Site {
  hotel_of([(36, 40), (40, 48), (44, 44)], [(0, 1), (0, 2), (1, 2)], rooms: rooms)
}

pub const chain_completed = """
  completed: 3
    a: channel 40
    b: channel 48
    c: channel 44
  parked: 0
  unmoved: 0
  unconfirmed: 0

  """

// a has a free move, and shares a room with b, which stays.
pub fn one_move() -> Site { hotel_of([(36, 40), (44, 44)], rooms: [[0, 1]]) }

pub fn supporting(radio: Radio, channels: [Channel]) -> Radio {
  Radio { ..radio, channels: copy channels }
}

// a wants a channel inside the block that b is leaving.
pub fn narrow_and_wide() -> Site {
  hotel_of([(149, 44), (36, 52)], [(0, 1)], radios: [mhz_20, mhz_80])
}

// The same, and c, which is a's neighbor, stays.
pub fn narrow_and_two_wide() -> Site {
  hotel_of([(149, 44), (36, 52), (100, 100)], [(0, 1), (0, 2)], radios: [mhz_20, mhz_80, mhz_80])
}

// At 2.4 GHz, neither spare helps: 149 doesn't fit, and 13 overlaps 11.
pub fn triangle(radios: [Radio] = [ghz_2_4, ghz_2_4, ghz_2_4]) -> Site {
  hotel_of([(1, 6), (6, 11), (11, 1)], [(0, 1), (0, 2), (1, 2)], [149, 13], radios: radios)
}

pub const triangle_unmoved = """
  completed: 0
  parked: 0
  unmoved: 3
    a: channel 1 (wants 6, but no spare channel was found to break its circular wait)
    b: channel 6 (wants 11, but no spare channel was found to break its circular wait)
    c: channel 11 (wants 1, but no spare channel was found to break its circular wait)
  unconfirmed: 0

  """

pub fn both_completed(a: Channel, b: Channel) -> Text {
  "completed: 2\n  a: channel {a}\n  b: channel {b}\nparked: 0\nunmoved: 0\nunconfirmed: 0\n"
}
