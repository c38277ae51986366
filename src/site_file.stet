// Reads the JSON file that describes a hotel. A slip in it could hide a neighbor or a room, so
// anything misspelled or left out is refused.
import json { Json }
import ./site { Channel, PointId, RoomId, Site }
import ./radio { Band, Radio, Width }

type BandName = Text where it is "2.4" | "5", `must be "2.4" or "5"`

data RadioEntry { band: BandName, width: Width, channels: List<Channel>? }
  where band == "5" or width == 20, `must have width 20 in band "2.4"`

RadioEntry is Json { null_is_none = false }

data SiteFile {
  old_plan: Map<Text, Channel>,
  new_plan: Map<Text, Channel>,
  interference: Map<Text, List<Text>>,
  coverage: Map<Text, List<Text>>,
  spare_channels: List<Channel> = [],
  radios: Map<Text, RadioEntry>?,
}

SiteFile is Json { null_is_none = false }

pub data Invalid { message: Text }

spec fn lists(section: Map<Text, List<Text>>, point: Text, item: Text) -> Bool {
  section.get(point) is some(items) and items.has(item)
}

spec fn can_follow_plans(point: site.Point) -> Bool {
  point.radio.fits(point.old_channel) and point.radio.supports(point.new_channel)
}

spec fn has_radio_of(point: site.Point, file: SiteFile) -> Bool {
  radios = file.radios else return point.radio == Radio {}
  radios.get(point.name) is some(entry)
    and (point.radio.band is :ghz_2_4) == (entry.band == "2.4")
    and (point.radio.band is :ghz_5) == (entry.band == "5")
    and point.radio.width == entry.width
    and point.radio.channels == entry.channels
}

// Each of the file's points is there once, with its two channels and its radio, and there are no
// others.
spec fn has_plans_of(hotel: Site, file: SiteFile) -> Bool {
  hotel.points.size == file.old_plan.size and every id, point in hotel.points {
    point.name == file.old_plan.entry_list()[id].key
      and point.old_channel == file.old_plan.entry_list()[id].value
      and file.new_plan.get(point.name) == point.new_channel
      and has_radio_of(point, file)
      and can_follow_plans(point)
  }
}

// Two points are neighbors just if the file lists either one for the other.
spec fn has_interference_of(hotel: Site, file: SiteFile) -> Bool {
  every point in hotel.points {
    every id, other in hotel.points {
      point.neighbors.has(id)
        == (lists(file.interference, point.name, other.name)
          or lists(file.interference, other.name, point.name))
    }
  }
}

// Each of the file's rooms is there, with just the points that list it.
spec fn has_coverage_of(hotel: Site, file: SiteFile) -> Bool {
  (every _, names in file.coverage {
    every name in names {
      any room in hotel.rooms { room.name == name }
    }
  })
    and every room in hotel.rooms {
      every id, point in hotel.points {
        room.points.has(id) == lists(file.coverage, point.name, room.name)
      }
    }
}

spec fn allows_only(hotel: Site, allowed_outages: [Text]) -> Bool {
  every room in hotel.rooms { room.is_outage_allowed == allowed_outages.has(room.name) }
}

spec fn is_index_of(ids: Map<Text, PointId>, hotel: Site) -> Bool {
  (every name, id in ids { id < hotel.points.size and hotel.points[id].name == name })
    and every id, point in hotel.points { ids.get(point.name) == id }
}

spec fn is_room_index_of(ids: Map<Text, RoomId>, hotel: Site) -> Bool {
  (every name, id in ids { id < hotel.rooms.size and hotel.rooms[id].name == name })
    and every id, room in hotel.rooms { ids.get(room.name) == id }
}

spec fn differs_only_in_rooms(before: Site, after: Site) -> Bool {
  after.spare_channels == before.spare_channels
    and after.points.size == before.points.size
    and every id, point in after.points {
      point == site.Point { ..before.points[id], rooms: point.rooms }
    }
}

// `allowed_outages` names the rooms that staff will let lose all their points.
pub fn parse(contents: [u8], allowed_outages: [Text] = []) -> Site {
  claim if succeeds {
    identical(result, site_of(json.decode_strict<SiteFile>(contents), allowed_outages))
  }

  file = json.decode_strict<SiteFile>(contents) catch e {
    fail Invalid { message: describe(e, contents) }
  }

  site_of(file, allowed_outages)
}

data UnreadRadios is Json { radios: json.RawJson }

fn has_radios(contents: [u8]) -> Bool {
  _ = json.decode<UnreadRadios>(contents) catch _ { return false }
  true
}

// The library's message hides a Map's keys, but the refusal of a file with `radios` names the
// point.
fn describe(problem: json.Error, contents: [u8]) -> Text {
  if problem.path.is_empty() or not has_radios(contents) { return "{problem}" }
  "{json.quote(problem.path)}: {problem.reason}"
}

fn site_of(file: SiteFile, allowed_outages: [Text]) -> Site {
  // **The site is the file's,** and a room may lose all its points only if staff named it.
  claim if succeeds {
    has_plans_of(result, file) and result.spare_channels == file.spare_channels
  }

  claim if succeeds { has_interference_of(result, file) }
  claim if succeeds {
    has_coverage_of(result, file) and allows_only(result, allowed_outages)
  }

  var hotel = Site.new(file.spare_channels)
  ids = add_points(edit hotel, file)
  add_interference(edit hotel, file, ids)
  add_coverage(edit hotel, file, ids, allowed_outages)
  hotel
}

fn add_points(edit hotel: Site, file: SiteFile) -> Map<Text, PointId> {
  proved require hotel.points.is_empty()
  claim if succeeds { has_plans_of(hotel, file) and is_index_of(result, hotel) }
  claim every point in hotel.points { point.neighbors.is_empty() }
  claim hotel.rooms == old hotel.rooms and hotel.spare_channels == old hotel.spare_channels

  var ids = Map<Text, PointId>()
  for name, old_channel in file.old_plan {
    invariant hotel.points.size + _rest.size() == file.old_plan.size
    invariant every id, point in hotel.points {
      point.name == file.old_plan.entry_list()[id].key
        and point.old_channel == file.old_plan.entry_list()[id].value
        and file.new_plan.get(point.name) == point.new_channel
        and has_radio_of(point, file)
        and can_follow_plans(point)
    }

    check_name(name)
    new_channel = file.new_plan.get(name)
      else fail Invalid { message: "new_plan leaves out {name}" }
    radio = radio_of(file, name)
    check_channels(name, radio, old_channel, new_channel)
    ids[name] = hotel.add_point(name, old_channel, new_channel, radio)
  }

  for name, _ in file.new_plan { _ = find_point(ids, name, "new_plan") }
  if file.radios is some(radios) {
    for name, _ in radios { _ = find_point(ids, name, "radios") }
  }

  ids
}

fn radio_of(file: SiteFile, name: Str) -> Radio {
  radios = file.radios else return Radio {}
  entry = radios.get(name) else fail Invalid { message: "radios leaves out {name}" }
  band: Band = if entry.band == "5" { :ghz_5 } else { :ghz_2_4 }
  Radio { band, width: entry.width, channels: entry.channels }
}

fn check_channels(name: Str, radio: Radio, old_channel: Channel, new_channel: Channel) {
  check_fit(name, radio, old_channel, "old_plan")
  check_fit(name, radio, new_channel, "new_plan")
  if radio.channels is some(channels) {
    for channel in channels { check_fit(name, radio, channel, "radios") }
  }

  if not radio.supports(new_channel) {
    fail Invalid {
      message: "new_plan gives {name} channel {new_channel}, which it doesn't support",
    }
  }
}

fn check_fit(name: Str, radio: Radio, channel: Channel, section: Str) {
  if not radio.fits(channel) {
    fail Invalid {
      message: "{section} gives {name} channel {channel}, which doesn't fit its band and width",
    }
  }
}

fn add_interference(edit hotel: Site, file: SiteFile, ids: Map<Text, PointId>) {
  proved require is_index_of(ids, hotel) and has_plans_of(hotel, file)
  proved require every point in hotel.points { point.neighbors.is_empty() }
  claim if succeeds { has_interference_of(hotel, file) }
  claim is_index_of(ids, hotel) and has_plans_of(hotel, file)
  claim hotel.rooms == old hotel.rooms and hotel.spare_channels == old hotel.spare_channels

  for name, neighbors in file.interference {
    invariant is_index_of(ids, hotel) and has_plans_of(hotel, file)
    invariant every a in hotel.points {
      every id, b in hotel.points {
        a.neighbors.has(id)
          == ((not _rest.has(a.name) and lists(file.interference, a.name, b.name))
            or (not _rest.has(b.name) and lists(file.interference, b.name, a.name)))
      }
    }

    point = find_point(ids, name, "interference")
    spec before = hotel.points
    for at, other_name in neighbors {
      invariant is_index_of(ids, hotel) and has_plans_of(hotel, file)
      invariant every a in 0..before.size {
        every b in 0..before.size {
          hotel.points[a].neighbors.has(b)
            == (before[a].neighbors.has(b)
              or (a == point and neighbors[..at].has(before[b].name))
              or (b == point and neighbors[..at].has(before[a].name)))
        }
      }

      other = find_point(ids, other_name, "interference")
      if other == point {
        fail Invalid { message: "{name} is listed as interfering with itself" }
      }

      check_apart(hotel.points[point], hotel.points[other])
      hotel.add_interference(point, other)
    }
  }
}

fn check_apart(a: site.Point, b: site.Point) {
  if not a.radio.overlaps(a.new_channel, b.radio, b.new_channel) { return }
  channels: Text = if a.new_channel == b.new_channel {
    "channel {a.new_channel}"
  } else {
    "overlapping channels {a.new_channel} and {b.new_channel}"
  }

  fail Invalid { message: "new_plan puts {a.name} and {b.name} on {channels}, but they interfere" }
}

fn add_coverage(
  edit hotel: Site,
  file: SiteFile,
  ids: Map<Text, PointId>,
  allowed_outages: [Text],
) {
  proved require is_index_of(ids, hotel) and hotel.rooms.is_empty()
  claim if succeeds {
    has_coverage_of(hotel, file) and allows_only(hotel, allowed_outages)
  }

  claim differs_only_in_rooms(old hotel, hotel)

  var room_ids = Map<Text, RoomId>()
  for name, rooms in file.coverage {
    invariant differs_only_in_rooms(old hotel, hotel) and allows_only(hotel, allowed_outages)
    invariant is_room_index_of(room_ids, hotel)
    invariant every done, names in file.coverage {
      _rest.has(done) or every each in names { room_ids.has(each) }
    }

    invariant every each in hotel.rooms {
      every id, other in old hotel.points {
        each.points.has(id)
          == (not _rest.has(other.name) and lists(file.coverage, other.name, each.name))
      }
    }

    point = find_point(ids, name, "coverage")
    spec before = hotel.rooms
    spec known = room_ids
    for at, room in rooms {
      invariant differs_only_in_rooms(old hotel, hotel) and allows_only(hotel, allowed_outages)
      invariant is_room_index_of(room_ids, hotel)
      invariant every each, id in known { room_ids.get(each) == id }
      invariant every each in rooms[..at] { room_ids.has(each) }
      invariant every id, each in hotel.rooms {
        every other in 0..hotel.points.size {
          each.points.has(other)
            == ((id < before.size and before[id].points.has(other))
              or (other == point and rooms[..at].has(each.name)))
        }
      }

      check_name(room)
      if not room_ids.has(room) {
        room_ids[room] = hotel.add_room(room, allowed_outages.has(room))
      }

      hotel.add_coverage(point, room_ids.get(room) else panic("the room was just added"))
    }
  }

  for name, _ in ids {
    if not file.coverage.has(name) { fail Invalid { message: "coverage leaves out {name}" } }
  }

  for room in allowed_outages {
    if not room_ids.has(room) {
      fail Invalid { message: "an outage is allowed in room {room}, which no point covers" }
    }
  }
}

fn find_point(ids: Map<Text, PointId>, name: Str, section: Str) -> PointId {
  ids.get(name) else fail Invalid { message: "{section} names {name}, which isn't in old_plan" }
}

// Names are printed in the report, where a line break could pass for another point's line.
fn check_name(name: Str) {
  if name.is_blank() or name.char_list().any(c => c == '\n' or c.is_unsafe_to_print()) {
    fail Invalid { message: "the name {json.quote(name)} is blank or can't be printed" }
  }
}
