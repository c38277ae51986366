import ./samples { hotel_of }

fn at_rest(take hotel: Site) -> Airspace {
  radios = hotel.points.map(point => Radio { reading: Reading { channel: point.old_channel } })
  Airspace.new(hotel, radios)
}

test "a neighbor's channel can't be taken, but a distant point's can" {
  var air = at_rest(hotel_of([(1, 6), (6, 1), (11, 11)], [(0, 1)]))
  expect not air.reserve(0, 6)
  expect air.reserve(0, 11)
  expect not air.reserve(1, 11)
  air.release(0)
  expect air.reserve(1, 11)
}

test "an unconfirmed move holds both channels until the point is serving at a later revision" {
  var air = at_rest(hotel_of([(1, 11), (6, 1)], [(0, 1)]))
  expect air.reserve(0, 11) and air.commit(0) is not none
  for reading in [
    Reading { channel: 1 },
    Reading { channel: 1, next_channel: 11, revision: 1 },
    Reading { channel: 11, is_serving: false, revision: 1 },
  ] {
    expect air.observe(0, :sound(reading)) is none
    expect not air.reserve(1, 1) and not air.reserve(1, 11)
  }

  expect air.observe(0, :sound(Reading { channel: 11, revision: 1 }))
    == Move { from: 1, to: 11, revision: 0 }
  expect air.reserve(1, 1)
}

test "a room's points move one at a time, unless staff allow an outage" {
  allows_outages = each(false, true)
  var air = at_rest(
    hotel_of([(1, 2), (6, 7), (11, 12)], rooms: [[0, 1], [2]], allows_outages: allows_outages)
  )
  expect air.reserve(0, 2)
  expect air.reserve(1, 7) == allows_outages
  expect air.reserve(2, 12) == allows_outages
}

test "a retune is refused if the room's other point failed during the nudge" {
  var air = at_rest(hotel_of([(1, 2), (6, 7)], rooms: [[0, 1]]))
  expect air.reserve(0, 2)
  _ = air.observe(1, :sound(Reading { channel: 6, is_serving: false }))
  expect air.commit(0) is none
}

test "an outdated reading's channels are held until a current one comes" {
  var air = at_rest(hotel_of([(1, 6), (6, 7)], [(0, 1)]))
  _ = air.observe(1, :sound(Reading { channel: 7, revision: 1 }))
  _ = air.observe(1, :sound(Reading { channel: 6, next_channel: 9 }))
  _ = air.observe(1, :unlisted)
  expect not air.is_safe(0, each(6, 7, 9))
  _ = air.observe(1, :sound(Reading { channel: 7, revision: 1 }))
  expect air.is_safe(0, 6) and air.is_safe(0, 9)
}

test "a missing, bad or outdated entry frees no channel and covers no room" {
  var air = at_rest(hotel_of([(1, 2), (6, 7)], rooms: [[0, 1]]))
  _ = air.observe(1, :sound(Reading { channel: 7, revision: 1 }))
  listing: Listing = each(:unlisted, :bad("", [6]), :sound(Reading { channel: 6 }))
  _ = air.observe(1, listing)
  expect air.radios[1].occupies(7) and not air.reserve(0, 2)
}

test "a bad entry's channels are held until a sound and current one comes" {
  var air = at_rest(hotel_of([(1, 2), (6, 7)], [(0, 1)]))
  current = Listing.sound(Reading { channel: 6, revision: 1 })
  listings: List<Listing> = [
    current,
    :bad("", [8, 9]),
    :bad("", [10]),
    :bad("", []),
    :unlisted,
    :sound(Reading { channel: 6 }),
  ]
  for listing in listings { _ = air.observe(1, listing) }
  named: Channel = each(8, 9, 10)
  expect not air.is_safe(0, named)
  _ = air.observe(1, current)
  expect air.is_safe(0, named)
}
