// Hotels for the tests, written out or drawn at random.
import random
import ./planning { Position }
import ./site { Channel, Point, PointId, Site }
import ./spectrum_model { ghz_2_4, mhz_20, mhz_40, mhz_80 }
import ./radio { Radio }

// Makes points named a, b, c and so on, from each one's old and new channel. `rooms` lists the
// points that cover rooms 101, 102 and so on. `radios` is empty, or has one for each point.
pub fn hotel_of(
  plans: [(Channel, Channel)],
  interference: [(PointId, PointId)] = [],
  spares: [Channel] = [],
  rooms: [List<PointId>] = [],
  allows_outages: Bool = false,
  radios: [Radio] = [],
) -> Site {
  var hotel = Site.new(spares)
  for id, (old_channel, new_channel) in plans {
    radio = if radios.is_empty() { Radio {} } else { radios[id] }
    _ = hotel.add_point("{Char(u8(97 + id))}", old_channel, new_channel, radio)
  }

  for (a, b) in interference { hotel.add_interference(a, b) }
  for id, points in rooms {
    room = hotel.add_room("{101 + id}", allows_outages)
    for point in points { hotel.add_coverage(point, room) }
  }

  hotel
}

// Makes a hotel of `count` points on channels 1 to `channels`, where neighbors differ in both
// plans. With `is_rotation`, the new plan just permutes the channels. Spares are numbered from 101,
// and come after `other_spares`.
pub fn random_hotel(
  seed: u32,
  count: Int,
  channels: Int,
  spares: Int,
  is_rotation: Bool = false,
  other_spares: [Channel] = [],
) -> Site {
  var rng = random.new(u64(seed))
  var permuted = List.filled_by(channels, i => Channel(i + 1))
  rng.shuffle(edit permuted)

  var hotel = Site.new(other_spares + List.filled_by(spares, i => Channel(101 + i)))
  for id in 0..count {
    old_channel = rng.below(channels) + 1
    new_channel = permuted[if is_rotation { old_channel - 1 } else { rng.below(channels) }]
    point = hotel.add_point("p{id}", old_channel, new_channel)
    for other in max(id - 8, 0)..id {
      differs = hotel.points[other].old_channel != old_channel
        and hotel.points[other].new_channel != new_channel
      if differs and rng.below(4) > 0 { hotel.add_interference(point, other) }
    }

    if id > 0 { share_room_with_previous(edit hotel, point) }
  }

  hotel
}

// In this hotel of eight points, planning afresh from partway through would leave a point parked
// for good. So it only finishes if its script is kept.
pub fn script_bound_hotel() -> Site { random_hotel(56612, 8, 5, 1) }

fn share_room_with_previous(edit hotel: Site, point: PointId) {
  room = hotel.add_room("r{point}", false)
  hotel.add_coverage(point - 1, room)
  hotel.add_coverage(point, room)
}

// These are close enough together that points often wait for each other.
pub const crowded_channels: [Channel] = [1, 3, 6, 8, 36, 40, 44, 52, 60, 64, 165]
const mixed_spares: [Channel] = [5, 11, 13, 48, 100, 104, 112, 149, 153, 165]

// Makes a hotel with both bands and all the widths, where some points support only some channels.
// Its spares may overlap each other or the plans, and a few neighbors overlap in the old plan.
pub fn mixed_hotel(seed: u32, count: Int) -> Site {
  var rng = random.new(u64(seed))
  var hotel = Site.new(mixed_spares.filter(_ => rng.below(3) > 0))
  for id in 0..count {
    var radio = copy [ghz_2_4, mhz_20, mhz_40, mhz_80][rng.below(4)]
    fitting = crowded_channels.filter(channel => spectrum_model.fits(radio, channel))
    (from, to) = (fitting[rng.below(fitting.size)], fitting[rng.below(fitting.size)])
    if rng.below(2) == 0 {
      spares = mixed_spares.filter(spare => spectrum_model.fits(radio, spare) and rng.below(2) == 0)
      radio.channels = spares + [to]
    }

    point = hotel.add_point("p{id}", from, to, radio)
    for other in max(id - 8, 0)..id {
      near = copy hotel.points[other]
      if spectrum_model.overlap(radio, to, near.radio, near.new_channel) { continue }
      if rng.below(4) == 0
          or not spectrum_model.overlap(radio, from, near.radio, near.old_channel) {
        hotel.add_interference(point, other)
      }
    }

    if id > 0 { share_room_with_previous(edit hotel, point) }
  }

  hotel
}

// Makes a 5 GHz hotel with mixed widths and a sound old plan. Its two spares overlap neither plan,
// but may overlap each other.
pub fn tight_mixed_hotel(seed: u32, count: Int) -> Site {
  var rng = random.new(u64(seed)), hotel = Site.new([149, 153])
  for id in 0..count {
    radio = copy [mhz_20, mhz_40][rng.below(2)]
    (from, to) = (36 + 4 * rng.below(8), 36 + 4 * rng.below(8))
    point = hotel.add_point("p{id}", from, to, radio)
    for other in max(id - 8, 0)..id {
      near = copy hotel.points[other]
      would_overlap = spectrum_model.overlap(radio, from, near.radio, near.old_channel)
        or spectrum_model.overlap(radio, to, near.radio, near.new_channel)
      if not would_overlap and rng.below(4) > 0 { hotel.add_interference(point, other) }
    }
  }

  hotel
}

// Adds what `change` makes of each point of `source`, with the interference and rooms among them.
// It leaves out those for which that's none, and returns the new ids.
pub fn add_copies(
  edit hotel: Site,
  source: Site,
  change: fn(PointId, Point) -> Point?,
) -> List<PointId> {
  var ids = Map<PointId, PointId>()
  for id, original in source.points {
    point = change(id, original) else continue
    added = hotel.add_point(point.name, point.old_channel, point.new_channel, point.radio)
    for other in original.neighbors.filter_map(other => ids.get(other)) {
      hotel.add_interference(added, other)
    }

    ids[id] = added
  }

  for room in source.rooms {
    added = hotel.add_room(room.name, room.is_outage_allowed)
    for point in room.points.filter_map(point => ids.get(point)) {
      hotel.add_coverage(point, added)
    }
  }

  ids.values()
}

// Points that are on `channels`, and can move.
pub fn at(channels: [Channel]) -> List<Position> { channels.map(channel => Position { channel }) }

pub fn rolled_back(take hotel: Site) -> Site {
  hotel.direction = :back
  hotel
}

// Makes a roll-back in which a few neighbors share an old channel, and interference is listed in
// any order. Channels and spares are numbered as in `random_hotel`.
pub fn hotel_with_rivals(edit rng: random.Rng, count: Int, channels: Int, spares: Int) -> Site {
  var hotel = Site.new(List.filled_by(spares, i => Channel(101 + i)))
  var pairs = List<(PointId, PointId)>()
  for id in 0..count {
    (from, to) = (rng.below(channels) + 1, rng.below(channels) + 1)
    point = hotel.add_point("p{id}", from, to)
    for other in max(id - 8, 0)..id {
      chances = if hotel.points[other].old_channel == from { 1 } else { 3 }
      if hotel.points[other].new_channel != to and rng.below(5) < chances {
        pairs.push((point, other))
      }
    }
  }

  rng.shuffle(edit pairs)
  for (a, b) in pairs { hotel.add_interference(a, b) }
  rolled_back(hotel)
}
