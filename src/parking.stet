// Chooses which point of a circular wait to park, and on which spare.
import ./planning { Position, Step }
import ./site { Channel, PointId, Site }
import ./waiting { is_clear }

// Whether a spare will do. A parked point never overlaps a channel that a neighbor wants, so it's
// never on a cycle again.
pub fn can_park(hotel: Site, positions: [Position], park: Step) -> Bool {
  point = hotel.points[park.point]
  is_clear(hotel, positions, park)
    and not point.neighbors.any(
      other => hotel.overlaps(park.point, park.to, other, hotel.target(other))
    )
    and point.radio.supports(park.to)
    and hotel.spare_channels.has(park.to)
}

// Points that share a channel are seldom neighbors, so they can share a spare. This says which of a
// point's channels that goes by.
pub type ParkBy = present_channel | old_channel

// Which spare a point tries first. With one for each of a plan's channels, enough spares never run
// out. With too few, it's sometimes better for every point to try the same one.
type SpareChoice = by_channel(planned: Set<Channel>) | first_listed

pub type Strategy { park_by: ParkBy, spares: List<Channel>, choice: SpareChoice }

pub fn Strategy.new(hotel: Site, park_by: ParkBy) -> Strategy {
  planned = List.filled_by(hotel.points.size, id => match park_by {
    :present_channel => hotel.origin(id)
    :old_channel => hotel.points[id].old_channel
  })

  Strategy { park_by, spares: hotel.spare_channels, choice: :by_channel(Set.of(planned)) }
}

// Other ways to use the spares, for when this one leaves points behind.
pub fn Strategy.variations(self, hotel: Site) -> List<Strategy> {
  var variations = List<Strategy>()
  if @spares.size > 1 { variations.push(Strategy { ..self, choice: :first_listed }) }

  // Only these can be counted on, and the others may have pushed two planned channels onto one of
  // them.
  unused = unused_spares(hotel)
  if unused != @spares { variations.push(Strategy { ..self, spares: unused }) }
  variations
}

// The spares that neither plan uses, once each.
fn unused_spares(hotel: Site) -> List<Channel> {
  Set.of(hotel.spare_channels).keys().filter(spare => {
    hotel.points.all(point => point.old_channel != spare and point.new_channel != spare)
  })
}

// Prefers to park the candidate with the lowest channel. `strategies` has one for each band.
pub fn choose_park(
  hotel: Site,
  positions: [Position],
  strategies: [Strategy],
  candidates: [PointId],
) -> Step? {
  in_order = candidates.sorted_by(point => {
    strategies[Int(hotel.points[point].radio.band)].channel_of(hotel, positions, point)
  })

  for point in in_order {
    strategy = strategies[Int(hotel.points[point].radio.band)]
    if strategy.find_park(hotel, positions, point) is some(park) { return park }
  }

  none
}

fn Strategy.channel_of(self, hotel: Site, positions: [Position], point: PointId) -> Channel {
  match @park_by {
    :present_channel => positions[point].channel
    :old_channel => hotel.points[point].old_channel
  }
}

fn Strategy.find_park(self, hotel: Site, positions: [Position], point: PointId) -> Step? {
  // Spares are dealt out to channels in order, counting only those that this radio could be on.
  radio = hotel.points[point].radio
  spares = @spares.filter(spare => radio.supports(spare))
  own = @channel_of(hotel, positions, point)
  first = match @choice {
    :by_channel(channels) => channels.count(channel => channel < own and radio.fits(channel))
    :first_listed => 0
  }

  for offset in 0..spares.size {
    park = Step { point, to: spares[(first + offset) % spares.size] }
    if can_park(hotel, positions, park) { return park }
  }

  none
}
