// What a point's radio can tune to, and when two radios' channels overlap.
import ./site { Channel }

// A site file without `radios` leaves every band unknown.
pub type Band = unknown | ghz_2_4 | ghz_5

pub type Width = Int where it is 20 | 40 | 80, "must be 20, 40 or 80"

pub data Radio {
  band: Band = :unknown,
  width: Width = 20,                // in MHz
  channels: List<Channel>? = none,  // those that it supports, if not all that fit it
} where width == 20 or band is :ghz_5

spec fn is_5_ghz(channel: Int) -> Bool {
  channel is 149 | 153 | 157 | 161 | 165 or (channel is 36..=64 | 100..=144 and channel % 4 == 0)
}

spec fn starts_a_block(width: Int, channel: Int) -> Bool {
  match width {
    20 => is_5_ghz(channel)
    40 => channel is 36 | 44 | 52 | 60 | 100 | 108 | 116 | 124 | 132 | 140 | 149 | 157
    else => channel is 36 | 52 | 100 | 116 | 132 | 149
  }
}

spec fn is_in_block(width: Int, start: Int, channel: Int) -> Bool {
  starts_a_block(width, start)
    and is_5_ghz(channel)
    and start <= channel <= start + 4 * (width / 20 - 1)
}

// Whether a 5 GHz point on `channel` takes up `part`.
spec fn takes_up(width: Int, channel: Int, part: Int) -> Bool {
  any start: Int {
    is_in_block(width, start, channel) and is_in_block(width, start, part)
  }
}

// The 5 GHz channels from `first` to `last`, which are numbered in fours.
data Block { first: Int, last: Int }

// The block that a 5 GHz point takes up, or none if the channel doesn't fit it.
fn block_at(channel: Channel, width: Width) -> Block? {
  claim every start: Int {
    is_in_block(width, start, channel) == (result?.first == start)
  }

  claim if result is some(block) {
    every part: Int {
      takes_up(width, channel, part) == (is_5_ghz(part) and block.first <= part <= block.last)
    }
  }

  range = match channel {
    36..=64 => Block { first: 36, last: 64 }
    100..=144 => Block { first: 100, last: 144 }
    149..=165 => Block { first: 149, last: 165 }
    else => return none
  }

  offset = channel - range.first
  span = width / 5  // Channel numbers are 5 MHz apart.
  first = channel - offset % span
  last = first + span - 4
  if offset % 4 != 0 or last > range.last { return none }

  prove is_in_block(width, first, channel)

  Block { first, last }
}

pub fn Radio.fits(self, channel: Channel) -> Bool {
  claim result == match @band {
    :unknown => true
    :ghz_2_4 => channel is 1..=13
    :ghz_5 => takes_up(@width, channel, channel)
  }

  match @band {
    :unknown => true
    :ghz_2_4 => channel <= 13
    :ghz_5 => block_at(channel, @width) is not none
  }
}

pub fn Radio.supports(self, channel: Channel) -> Bool {
  claim if @channels is some(listed) {
    result == (listed.has(channel) and @fits(channel))
  } else {
    result == @fits(channel)
  }

  @fits(channel) and (@channels?.has(channel) else true)
}

// Whether this radio, on `channel`, overlaps `other` on `other_channel`. There's no telling what a
// point takes up on a channel that doesn't fit it, so that overlaps everything.
pub fn Radio.overlaps(self, channel: Channel, other: Radio, other_channel: Channel) -> Bool {
  claim if @band is :unknown or other.band is :unknown {
    result == (channel == other_channel)
  } else if not @fits(channel) or not other.fits(other_channel) {
    result
  } else if @band != other.band {
    not result
  } else if @band is :ghz_2_4 {
    result == (-4 < channel - other_channel < 4)
  } else {
    result == any part: Int {
      takes_up(@width, channel, part) and takes_up(other.width, other_channel, part)
    }
  }

  // Whatever the site file says of two radios, they can never share a channel.
  claim if channel == other_channel { result }

  match (@band, other.band) {
    (:ghz_5, :ghz_5) => {
      mine = block_at(channel, @width) else return true
      theirs = block_at(other_channel, other.width) else return true
      mine.first <= theirs.last and theirs.first <= mine.last
    }
    (:unknown, _) | (_, :unknown) => channel == other_channel
    _ if not @fits(channel) or not other.fits(other_channel) => true
    (:ghz_2_4, :ghz_2_4) => (channel - other_channel).abs() < 4
    else => false
  }
}
