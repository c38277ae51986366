// Small hotels for the tests.
import random
import ./site { Channel, PointId, Site }
import ./tuner { Tuner }

// Makes points named a, b, c and so on, from each one's old and new channel. `rooms` lists the
// points that cover rooms 101, 102 and so on. `tuners` is empty, or has one for each point.
pub fn hotel_of(
  plans: [(Channel, Channel)],
  interference: [(PointId, PointId)] = [],
  spares: [Channel] = [],
  rooms: [List<PointId>] = [],
  allows_outages: Bool = false,
  tuners: [Tuner] = [],
) -> Site {
  var hotel = Site.new(spares)
  for id, (old_channel, new_channel) in plans {
    radio = if tuners.is_empty() { Tuner {} } else { tuners[id] }
    _ = hotel.add_point("{Char(u8(97 + id))}", old_channel, new_channel, radio)
  }

  for (a, b) in interference { hotel.add_interference(a, b) }
  for id, points in rooms {
    room = hotel.add_room("{101 + id}", allows_outages)
    for point in points { hotel.add_coverage(point, room) }
  }

  hotel
}

// Makes a hotel of `count` points on channels 1 to `channels`, where neighbors differ in both
// plans. With `is_rotation`, the new plan just permutes the channels. Spares are numbered from 101,
// and come after `other_spares`.
pub fn random_hotel(
  seed: u32,
  count: Int,
  channels: Int,
  spares: Int,
  is_rotation: Bool = false,
  other_spares: [Channel] = [],
) -> Site {
  var rng = random.new(u64(seed))
  var permuted = List.filled_by(channels, i => Channel(i + 1))
  rng.shuffle(edit permuted)

  var hotel = Site.new(other_spares + List.filled_by(spares, i => Channel(101 + i)))
  for id in 0..count {
    old_channel = rng.below(channels) + 1
    new_channel = permuted[if is_rotation { old_channel - 1 } else { rng.below(channels) }]
    point = hotel.add_point("p{id}", old_channel, new_channel)
    for other in max(id - 8, 0)..id {
      differs = hotel.points[other].old_channel != old_channel
        and hotel.points[other].new_channel != new_channel
      if differs and rng.below(4) > 0 { hotel.add_interference(point, other) }
    }

    if id > 0 {
      room = hotel.add_room("r{id}", false)
      hotel.add_coverage(point - 1, room)
      hotel.add_coverage(point, room)
    }
  }

  hotel
}

// Whether following "waits for" from a point can lead back to it.
pub fn is_on_cycle(hotel: Site, channels: [Channel], start: PointId) -> Bool {
  var reached = Set<PointId>(), unvisited: List<PointId> = [start]
  while unvisited.pop() is some(point) {
    for other in hotel.points[point].neighbors {
      if channels[other] == hotel.points[point].new_channel and reached.add(other) {
        unvisited.push(other)
      }
    }
  }

  reached.has(start)
}
