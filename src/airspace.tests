import ./samples { hotel_of }
import ./spectrum_model { ghz_2_4, mhz_20, mhz_40, mhz_80 }
import ./radio { Radio }

fn at_rest(take hotel: Site) -> Airspace {
  states = hotel.points.map(point => PointState { reading: Reading { channel: point.old_channel } })
  Airspace.new(hotel, states)
}

test "a neighbor's channel can't be taken, but a distant point's can" {
  var air = at_rest(hotel_of([(1, 6), (6, 1), (11, 11)], [(0, 1)]))
  expect not air.reserve(0, 6)
  expect air.reserve(0, 11)
  expect not air.reserve(1, 11)
  air.release(0)
  expect air.reserve(1, 11)
}

test "an unconfirmed move holds both channels until the point is serving at a later revision" {
  var air = at_rest(hotel_of([(1, 11), (6, 1)], [(0, 1)]))
  expect air.reserve(0, 11) and air.commit(0) is not none
  for reading in [
    Reading { channel: 1 },
    Reading { channel: 1, next_channel: 11, revision: 1 },
    Reading { channel: 11, is_serving: false, revision: 1 },
  ] {
    expect air.observe(0, :sound(reading)) is none
    expect not air.reserve(1, 1) and not air.reserve(1, 11)
  }

  expect air.observe(0, :sound(Reading { channel: 11, revision: 1 }))
    == Move { from: 1, to: 11, revision: 0 }
  expect air.reserve(1, 1)
}

test "a room's points move one at a time, unless staff allow an outage" {
  allows_outages = each(false, true)
  var air = at_rest(
    hotel_of([(1, 2), (6, 7), (11, 12)], rooms: [[0, 1], [2]], allows_outages: allows_outages)
  )
  expect air.reserve(0, 2)
  expect air.reserve(1, 7) == allows_outages
  expect air.reserve(2, 12) == allows_outages
}

test "a retune is refused if the room's other point failed during the nudge" {
  var air = at_rest(hotel_of([(1, 2), (6, 7)], rooms: [[0, 1]]))
  expect air.reserve(0, 2)
  _ = air.observe(1, :sound(Reading { channel: 6, is_serving: false }))
  expect air.commit(0) is none
}

test "an outdated reading's channels are held until a current one comes" {
  var air = at_rest(hotel_of([(1, 6), (6, 7)], [(0, 1)]))
  _ = air.observe(1, :sound(Reading { channel: 7, revision: 1 }))
  _ = air.observe(1, :sound(Reading { channel: 6, next_channel: 9 }))
  _ = air.observe(1, :unlisted)
  expect not air.is_safe(0, each(6, 7, 9))
  _ = air.observe(1, :sound(Reading { channel: 7, revision: 1 }))
  expect air.is_safe(0, 6) and air.is_safe(0, 9)
}

test "a missing, bad or outdated entry frees no channel and covers no room" {
  var air = at_rest(hotel_of([(1, 2), (6, 7)], rooms: [[0, 1]]))
  _ = air.observe(1, :sound(Reading { channel: 7, revision: 1 }))
  listing: Listing = each(:unlisted, :bad("", [6]), :sound(Reading { channel: 6 }))
  _ = air.observe(1, listing)
  expect air.states[1].occupies(7) and not air.reserve(0, 2)
}

test "a bad entry's channels are held until a sound and current one comes" {
  var air = at_rest(hotel_of([(1, 2), (6, 7)], [(0, 1)]))
  current = Listing.sound(Reading { channel: 6, revision: 1 })
  listings: List<Listing> = [
    current,
    :bad("", [8, 9]),
    :bad("", [10]),
    :bad("", []),
    :unlisted,
    :sound(Reading { channel: 6 }),
  ]
  for listing in listings { _ = air.observe(1, listing) }
  named: Channel = each(8, 9, 10)
  expect not air.is_safe(0, named)
  _ = air.observe(1, current)
  expect air.is_safe(0, named)
}

test "a wide point's move holds both of its blocks, from its reservation until it's confirmed" {
  var air = at_rest(hotel_of([(36, 52), (149, 44)], [(0, 1)], radios: [mhz_80, mhz_20]))
  expect air.is_safe(1, 64) and air.reserve(0, 52)
  expect not air.is_safe(1, 44) and not air.is_safe(1, 64)
  expect air.commit(0) is not none
  _ = air.observe(0, :sound(Reading { channel: each(36, 52), is_serving: false, revision: 1 }))
  expect not air.is_safe(1, 44) and not air.is_safe(1, 64) and air.is_safe(1, 100)
  _ = air.observe(0, :sound(Reading { channel: 52, revision: 1 }))
  expect air.is_safe(1, 44)
}

// Each way that an entry can put a point on `channel`, if it was on 100 at revision 0.
fn each_listing_on(channel: Channel) -> Listing {
  each(
    Listing.sound(Reading { channel }),
    :sound(Reading { channel: 100, next_channel: channel }),
    :sound(Reading { channel, revision: -1 }),
    :bad("", [channel]),
  )
}

test "a point holds the whole block of any channel that it's listed on" {
  var air = at_rest(hotel_of([(149, 44), (100, 100)], [(0, 1)], radios: [mhz_20, mhz_80]))
  _ = air.observe(1, each_listing_on(48))
  expect not air.is_safe(0, 44) and air.is_safe(0, 52)
}

test "a channel that doesn't fit its point blocks a neighbor in either band, but not the point" {
  var air = at_rest(hotel_of([(1, 6), (100, 100)], [(0, 1)], radios: [ghz_2_4, mhz_80]))
  _ = air.observe(1, each_listing_on(165))
  expect not air.is_safe(0, 6)
  _ = air.observe(1, :sound(Reading { channel: 165 }))
  expect air.is_safe(1, 100)
}

test "a move has to clear a neighbor that it overlaps already, but not its own old block" {
  air = at_rest(hotel_of([(149, 153), (161, 144), (36, 40)], [(0, 1)], radios: [
    mhz_80,
    mhz_40,
    mhz_80,
  ]))
  expect not air.is_safe(0, 153) and air.is_safe(1, 144) and air.is_safe(2, 40)
}

test "a channel that a point doesn't support can't be reserved" {
  var air = at_rest(hotel_of([(36, 52)], radios: [Radio { ..mhz_80, channels: [52] }]))
  expect not air.reserve(0, each(6, 36, 56, 165)) and air.reserve(0, 52)
}
