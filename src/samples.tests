// Small hotels for the tests.
import ./site { Channel, PointId, Site }

// Makes points named a, b, c and so on, from each one's old and new channel. `rooms` lists the
// points that cover rooms 101, 102 and so on.
pub fn hotel_of(
  plans: [(Channel, Channel)],
  interference: [(PointId, PointId)] = [],
  spares: [Channel] = [],
  rooms: [List<PointId>] = [],
  allows_outages: Bool = false,
) -> Site {
  var hotel = Site.new(spares)
  for id, (old_channel, new_channel) in plans {
    _ = hotel.add_point("{Char(u8(97 + id))}", old_channel, new_channel)
  }

  for (a, b) in interference { hotel.add_interference(a, b) }
  for id, points in rooms {
    room = hotel.add_room("{101 + id}", allows_outages)
    for point in points { hotel.add_coverage(point, room) }
  }

  hotel
}
