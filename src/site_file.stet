// Reads the JSON file that describes a hotel. A slip in it could hide a neighbor or a room, so
// anything misspelled or left out is refused.
import json { Json }
import ./site { Channel, PointId, RoomId, Site }

data SiteFile is Json {
  old_plan: Map<Text, Channel>,
  new_plan: Map<Text, Channel>,
  interference: Map<Text, List<Text>>,
  coverage: Map<Text, List<Text>>,
  spare_channels: List<Channel> = [],
}

pub data Invalid { message: Text }

// `allowed_outages` names the rooms that staff will let lose all their points.
pub fn parse(contents: [u8], allowed_outages: [Text] = []) -> Site {
  file = json.decode_strict<SiteFile>(contents) catch e { fail Invalid { message: "{e}" } }
  var hotel = Site.new(file.spare_channels)
  ids = add_points(edit hotel, file)
  add_interference(edit hotel, file, ids)
  add_coverage(edit hotel, file, ids, allowed_outages)
  hotel
}

fn add_points(edit hotel: Site, file: SiteFile) -> Map<Text, PointId> {
  var ids = Map<Text, PointId>()
  for name, old_channel in file.old_plan {
    check_name(name)
    new_channel = file.new_plan.get(name)
      else fail Invalid { message: "new_plan leaves out {name}" }
    ids[name] = hotel.add_point(name, old_channel, new_channel)
  }

  for name, _ in file.new_plan { _ = find_point(ids, name, "new_plan") }
  ids
}

fn add_interference(edit hotel: Site, file: SiteFile, ids: Map<Text, PointId>) {
  for name, neighbors in file.interference {
    point = find_point(ids, name, "interference")
    for other_name in neighbors {
      other = find_point(ids, other_name, "interference")
      if other == point {
        fail Invalid { message: "{name} is listed as interfering with itself" }
      }

      channel = hotel.points[point].new_channel
      if hotel.points[other].new_channel == channel {
        fail Invalid {
          message: "new_plan puts {name} and {other_name} on channel {channel}, but they interfere",
        }
      }

      hotel.add_interference(point, other)
    }
  }
}

fn add_coverage(
  edit hotel: Site,
  file: SiteFile,
  ids: Map<Text, PointId>,
  allowed_outages: [Text],
) {
  var room_ids = Map<Text, RoomId>()
  for name, rooms in file.coverage {
    point = find_point(ids, name, "coverage")
    for room in rooms {
      check_name(room)
      if not room_ids.has(room) {
        room_ids[room] = hotel.add_room(room, allowed_outages.has(room))
      }

      hotel.add_coverage(point, room_ids.get(room) else panic("the room was just added"))
    }
  }

  for name, _ in ids {
    if not file.coverage.has(name) { fail Invalid { message: "coverage leaves out {name}" } }
  }

  for room in allowed_outages {
    if not room_ids.has(room) {
      fail Invalid { message: "an outage is allowed in room {room}, which no point covers" }
    }
  }
}

fn find_point(ids: Map<Text, PointId>, name: Str, section: Str) -> PointId {
  ids.get(name) else fail Invalid { message: "{section} names {name}, which isn't in old_plan" }
}

// Names are printed in the report, where a line break could pass for another point's line.
fn check_name(name: Str) {
  if name.is_blank() or name.char_list().any(c => c == '\n' or c.is_unsafe_to_print()) {
    fail Invalid { message: "the name {json.quote(name)} is blank or can't be printed" }
  }
}
