// Reads the JSON file that describes a hotel. A slip in it could hide a neighbor or a room, so
// anything misspelled or left out is refused.
import json { Json }
import ./site { Channel, PointId, RoomId, Site }

data SiteFile is Json {
  old_plan: Map<Text, Channel>,
  new_plan: Map<Text, Channel>,
  interference: Map<Text, List<Text>>,
  coverage: Map<Text, List<Text>>,
  spare_channels: List<Channel> = [],
}

pub data Invalid { message: Text }

spec fn lists(section: Map<Text, List<Text>>, point: Text, item: Text) -> Bool {
  section.get(point) is some(items) and items.has(item)
}

// Each of the file's points is there once, with its two channels, and there are no others.
spec fn has_plans_of(hotel: Site, file: SiteFile) -> Bool {
  hotel.points.size == file.old_plan.size and every id, point in hotel.points {
    point.name == file.old_plan.entry_list()[id].key
      and point.old_channel == file.old_plan.entry_list()[id].value
      and file.new_plan.get(point.name) == point.new_channel
  }
}

// Two points are neighbors just if the file lists either one for the other.
spec fn has_interference_of(hotel: Site, file: SiteFile) -> Bool {
  every point in hotel.points {
    every id, other in hotel.points {
      point.neighbors.has(id)
        == (lists(file.interference, point.name, other.name)
          or lists(file.interference, other.name, point.name))
    }
  }
}

// Each of the file's rooms is there, with just the points that list it.
spec fn has_coverage_of(hotel: Site, file: SiteFile) -> Bool {
  (every _, names in file.coverage {
    every name in names {
      any room in hotel.rooms { room.name == name }
    }
  })
    and every room in hotel.rooms {
      every id, point in hotel.points {
        room.points.has(id) == lists(file.coverage, point.name, room.name)
      }
    }
}

spec fn allows_only(hotel: Site, allowed_outages: [Text]) -> Bool {
  every room in hotel.rooms { room.is_outage_allowed == allowed_outages.has(room.name) }
}

spec fn is_index_of(ids: Map<Text, PointId>, hotel: Site) -> Bool {
  (every name, id in ids { id < hotel.points.size and hotel.points[id].name == name })
    and every id, point in hotel.points { ids.get(point.name) == id }
}

spec fn is_room_index_of(ids: Map<Text, RoomId>, hotel: Site) -> Bool {
  (every name, id in ids { id < hotel.rooms.size and hotel.rooms[id].name == name })
    and every id, room in hotel.rooms { ids.get(room.name) == id }
}

spec fn differs_only_in_rooms(before: Site, after: Site) -> Bool {
  after.spare_channels == before.spare_channels
    and after.points.size == before.points.size
    and every id, point in after.points {
      point == site.Point { ..before.points[id], rooms: point.rooms }
    }
}

// `allowed_outages` names the rooms that staff will let lose all their points.
pub fn parse(contents: [u8], allowed_outages: [Text] = []) -> Site {
  claim if succeeds {
    identical(result, site_of(json.decode_strict<SiteFile>(contents), allowed_outages))
  }

  file = json.decode_strict<SiteFile>(contents) catch e { fail Invalid { message: "{e}" } }
  site_of(file, allowed_outages)
}

fn site_of(file: SiteFile, allowed_outages: [Text]) -> Site {
  // **The site is the file's,** and a room may lose all its points only if staff named it.
  claim if succeeds {
    has_plans_of(result, file) and result.spare_channels == file.spare_channels
  }

  claim if succeeds { has_interference_of(result, file) }
  claim if succeeds {
    has_coverage_of(result, file) and allows_only(result, allowed_outages)
  }

  var hotel = Site.new(file.spare_channels)
  ids = add_points(edit hotel, file)
  add_interference(edit hotel, file, ids)
  add_coverage(edit hotel, file, ids, allowed_outages)
  hotel
}

fn add_points(edit hotel: Site, file: SiteFile) -> Map<Text, PointId> {
  proved require hotel.points.is_empty()
  claim if succeeds { has_plans_of(hotel, file) and is_index_of(result, hotel) }
  claim every point in hotel.points { point.neighbors.is_empty() }
  claim hotel.rooms == old hotel.rooms and hotel.spare_channels == old hotel.spare_channels

  var ids = Map<Text, PointId>()
  for name, old_channel in file.old_plan {
    invariant hotel.points.size + _rest.size() == file.old_plan.size
    invariant every id, point in hotel.points {
      point.name == file.old_plan.entry_list()[id].key
        and point.old_channel == file.old_plan.entry_list()[id].value
        and file.new_plan.get(point.name) == point.new_channel
    }

    check_name(name)
    new_channel = file.new_plan.get(name)
      else fail Invalid { message: "new_plan leaves out {name}" }
    ids[name] = hotel.add_point(name, old_channel, new_channel)
  }

  for name, _ in file.new_plan { _ = find_point(ids, name, "new_plan") }
  ids
}

fn add_interference(edit hotel: Site, file: SiteFile, ids: Map<Text, PointId>) {
  proved require is_index_of(ids, hotel) and has_plans_of(hotel, file)
  proved require every point in hotel.points { point.neighbors.is_empty() }
  claim if succeeds { has_interference_of(hotel, file) }
  claim is_index_of(ids, hotel) and has_plans_of(hotel, file)
  claim hotel.rooms == old hotel.rooms and hotel.spare_channels == old hotel.spare_channels

  for name, neighbors in file.interference {
    invariant is_index_of(ids, hotel) and has_plans_of(hotel, file)
    invariant every a in hotel.points {
      every id, b in hotel.points {
        a.neighbors.has(id)
          == ((not _rest.has(a.name) and lists(file.interference, a.name, b.name))
            or (not _rest.has(b.name) and lists(file.interference, b.name, a.name)))
      }
    }

    point = find_point(ids, name, "interference")
    spec before = hotel.points
    for at, other_name in neighbors {
      invariant is_index_of(ids, hotel) and has_plans_of(hotel, file)
      invariant every a in 0..before.size {
        every b in 0..before.size {
          hotel.points[a].neighbors.has(b)
            == (before[a].neighbors.has(b)
              or (a == point and neighbors[..at].has(before[b].name))
              or (b == point and neighbors[..at].has(before[a].name)))
        }
      }

      other = find_point(ids, other_name, "interference")
      if other == point {
        fail Invalid { message: "{name} is listed as interfering with itself" }
      }

      channel = hotel.points[point].new_channel
      if hotel.points[other].new_channel == channel {
        fail Invalid {
          message: "new_plan puts {name} and {other_name} on channel {channel}, but they interfere",
        }
      }

      hotel.add_interference(point, other)
    }
  }
}

fn add_coverage(
  edit hotel: Site,
  file: SiteFile,
  ids: Map<Text, PointId>,
  allowed_outages: [Text],
) {
  proved require is_index_of(ids, hotel) and hotel.rooms.is_empty()
  claim if succeeds {
    has_coverage_of(hotel, file) and allows_only(hotel, allowed_outages)
  }

  claim differs_only_in_rooms(old hotel, hotel)

  var room_ids = Map<Text, RoomId>()
  for name, rooms in file.coverage {
    invariant differs_only_in_rooms(old hotel, hotel) and allows_only(hotel, allowed_outages)
    invariant is_room_index_of(room_ids, hotel)
    invariant every done, names in file.coverage {
      _rest.has(done) or every each in names { room_ids.has(each) }
    }

    invariant every each in hotel.rooms {
      every id, other in old hotel.points {
        each.points.has(id)
          == (not _rest.has(other.name) and lists(file.coverage, other.name, each.name))
      }
    }

    point = find_point(ids, name, "coverage")
    spec before = hotel.rooms
    spec known = room_ids
    for at, room in rooms {
      invariant differs_only_in_rooms(old hotel, hotel) and allows_only(hotel, allowed_outages)
      invariant is_room_index_of(room_ids, hotel)
      invariant every each, id in known { room_ids.get(each) == id }
      invariant every each in rooms[..at] { room_ids.has(each) }
      invariant every id, each in hotel.rooms {
        every other in 0..hotel.points.size {
          each.points.has(other)
            == ((id < before.size and before[id].points.has(other))
              or (other == point and rooms[..at].has(each.name)))
        }
      }

      check_name(room)
      if not room_ids.has(room) {
        room_ids[room] = hotel.add_room(room, allowed_outages.has(room))
      }

      hotel.add_coverage(point, room_ids.get(room) else panic("the room was just added"))
    }
  }

  for name, _ in ids {
    if not file.coverage.has(name) { fail Invalid { message: "coverage leaves out {name}" } }
  }

  for room in allowed_outages {
    if not room_ids.has(room) {
      fail Invalid { message: "an outage is allowed in room {room}, which no point covers" }
    }
  }
}

fn find_point(ids: Map<Text, PointId>, name: Str, section: Str) -> PointId {
  ids.get(name) else fail Invalid { message: "{section} names {name}, which isn't in old_plan" }
}

// Names are printed in the report, where a line break could pass for another point's line.
fn check_name(name: Str) {
  if name.is_blank() or name.char_list().any(c => c == '\n' or c.is_unsafe_to_print()) {
    fail Invalid { message: "the name {json.quote(name)} is blank or can't be printed" }
  }
}
