// A slow, plain model of which channels fit and overlap. It shares no code with the program.
import ./radio { Radio }

pub const ghz_2_4 = Radio { band: :ghz_2_4 }
pub const mhz_20 = Radio { band: :ghz_5, width: 20 }
pub const mhz_40 = Radio { band: :ghz_5, width: 40 }
pub const mhz_80 = Radio { band: :ghz_5, width: 80 }

const ranges: List<List<Int>> = [
  [36, 40, 44, 48, 52, 56, 60, 64],
  [100, 104, 108, 112, 116, 120, 124, 128, 132, 136, 140, 144],
  [149, 153, 157, 161, 165],
]

// The channels that a 5 GHz point takes up, which are none if `channel` doesn't fit it.
fn taken_up(radio: Radio, channel: Int) -> List<Int> {
  size = radio.width / 20
  for range in ranges {
    for block in range.chunks(size) {
      if block.size == size and block.has(channel) { return block }
    }
  }

  []
}

pub fn fits(radio: Radio, channel: Int) -> Bool {
  match radio.band {
    :unknown => true
    :ghz_2_4 => channel is 1..=13
    :ghz_5 => not taken_up(radio, channel).is_empty()
  }
}

pub fn supports(radio: Radio, channel: Int) -> Bool {
  if radio.channels is some(listed) { listed.has(channel) } else { fits(radio, channel) }
}

pub fn overlap(a: Radio, a_channel: Int, b: Radio, b_channel: Int) -> Bool {
  if not fits(a, a_channel) or not fits(b, b_channel) { return true }
  a.band == b.band and match a.band {
    :unknown => a_channel == b_channel
    :ghz_2_4 => a_channel - b_channel is -3..=3
    :ghz_5 => taken_up(a, a_channel).any(part => taken_up(b, b_channel).has(part))
  }
}
