import ./samples { random_hotel, rolled_back }
import ./site { Channel }

type Count = Int where 2 <= it <= 60
type Channels = Int where 2 <= it <= 5
type Spares = Int where 0 <= it <= 4

// The hotel that staff would get by exchanging the two plans in the site file.
fn with_plans_exchanged(hotel: Site) -> Site {
  var exchanged = Site.new(hotel.spare_channels)
  for id, point in hotel.points {
    _ = exchanged.add_point(point.name, point.new_channel, point.old_channel, point.tuner)
    for other in point.neighbors {
      if other < id { exchanged.add_interference(id, other) }
    }
  }

  for room in hotel.rooms {
    added = exchanged.add_room(room.name, room.is_outage_allowed)
    for point in room.points { exchanged.add_coverage(point, added) }
  }

  exchanged
}

test "a roll-back goes just as a night would with the two plans exchanged" (
  seed: u32,
  count: Count,
  channel_count: Channels,
  spares: Spares,
  has_used_spare: Bool,
) {
  others: List<Channel> = if has_used_spare { [2] } else { [] }
  hotel = random_hotel(seed, count, channel_count, spares, other_spares: others)
  expect Forecast.new(rolled_back(hotel)) == Forecast.new(with_plans_exchanged(hotel))
}
