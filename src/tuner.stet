// What a point's radio can tune to, and when two radios' channels overlap.
import ./site { Channel }

// A site file without `radios` leaves every band unknown.
pub type Band = unknown | ghz_2_4 | ghz_5

pub type Width = Int where it is 20 | 40 | 80, "must be 20, 40 or 80"

pub data Tuner {
  band: Band = :unknown,
  width: Width = 20,                // in MHz
  channels: List<Channel>? = none,  // those that it supports, if not all that fit it
} where width == 20 or band is :ghz_5

// The 5 GHz channels from `first` to `last`, which are numbered in fours.
data Block { first: Int, last: Int }

// The block that a 5 GHz point takes up, or none if the channel doesn't fit it.
fn block_at(channel: Channel, width: Width) -> Block? {
  range = match channel {
    36..=64 => Block { first: 36, last: 64 }
    100..=144 => Block { first: 100, last: 144 }
    149..=165 => Block { first: 149, last: 165 }
    else => return none
  }

  offset = channel - range.first
  span = width / 5  // Channel numbers are 5 MHz apart.
  first = channel - offset % span
  last = first + span - 4
  if offset % 4 == 0 and last <= range.last { Block { first, last } } else { none }
}

pub fn Tuner.fits(self, channel: Channel) -> Bool {
  match @band {
    :unknown => true
    :ghz_2_4 => channel <= 13
    :ghz_5 => block_at(channel, @width) is not none
  }
}

pub fn Tuner.supports(self, channel: Channel) -> Bool {
  @fits(channel) and (@channels?.has(channel) else true)
}

// Whether this tuner, on `channel`, overlaps `other` on `other_channel`. There's no telling what a
// point takes up on a channel that doesn't fit it, so that overlaps everything.
pub fn Tuner.overlaps(self, channel: Channel, other: Tuner, other_channel: Channel) -> Bool {
  match (@band, other.band) {
    (:ghz_5, :ghz_5) => {
      mine = block_at(channel, @width) else return true
      theirs = block_at(other_channel, other.width) else return true
      mine.first <= theirs.last and theirs.first <= mine.last
    }
    (:unknown, _) | (_, :unknown) => channel == other_channel
    _ if not @fits(channel) or not other.fits(other_channel) => true
    (:ghz_2_4, :ghz_2_4) => (channel - other_channel).abs() < 4
    else => false
  }
}
