const pair = """
  \{"old_plan": \{"a": 1, "b": 6}, "new_plan": \{"a": 6, "b": 1}, "spare_channels": [11],
   "interference": \{"a": ["b"]}, "coverage": \{"a": ["101", "102"], "b": ["102"]}}
  """

const with_radios = """
  \{"old_plan": \{"east": 1, "lobby": 36, "bar": 149},
   "new_plan": \{"east": 6, "lobby": 52, "bar": 44},
   "interference": \{"lobby": ["east", "bar"]}, "coverage": \{"east": [], "lobby": [], "bar": []},
   "radios": \{"east": \{"band": "2.4", "width": 20}, "bar": \{"band": "5", "width": 40},
              "lobby": \{"band": "5", "width": 80, "channels": [52, 100]}}}
  """

// Returns why the file is refused once `before` is replaced by `after`.
fn refusal(before: Str, after: Str, file: Str = pair) -> Text {
  _ = parse(file.replace(before, after)) catch e { return e.message }
  "accepted"
}

test "a site has its plans, neighbors and rooms" {
  hotel = parse(pair, ["101"])
  expect hotel.points == [
    site.Point { name: "a", old_channel: 1, new_channel: 6, neighbors: [1], rooms: [0, 1] },
    site.Point { name: "b", old_channel: 6, new_channel: 1, neighbors: [0], rooms: [1] },
  ]
  expect hotel.rooms == [
    site.Room { name: "101", points: [0], is_outage_allowed: true },
    site.Room { name: "102", points: [0, 1] },
  ]
  expect hotel.spare_channels == [11]
}

test "a neighbor or a room that's listed twice counts once" {
  repeated = pair.replace(`["b"]`, `["b", "b"], "b": ["a"]`).replace(`["102"]`, `["102", "102"]`)
  expect parse(repeated).points == parse(pair).points
  expect parse(repeated).rooms == parse(pair).rooms
}

test "neighbors may share a channel in the old plan, but not in the new one" {
  expect refusal(`"b": 6`, `"b": 1`) == "accepted"
  expect refusal(`"b": 1`, `"b": 6`) == "new_plan puts a and b on channel 6, but they interfere"
}

test "every section has to agree on the points" {
  expect refusal(`, "b": 1`, "") == "new_plan leaves out b"
  expect refusal(`"b": 1`, `"b": 1, "c": 1`) == "new_plan names c, which isn't in old_plan"
  expect refusal(`["b"]`, `["c"]`) == "interference names c, which isn't in old_plan"
  expect refusal(`["b"]`, `["a"]`) == "a is listed as interfering with itself"
  expect refusal(`, "b": ["102"]`, "") == "coverage leaves out b"
  expect refusal(`"b": ["102"]`, `"c": ["102"]`) == "coverage names c, which isn't in old_plan"
}

test "misspelled, repeated and impossible values are refused" {
  expect refusal("spare_channels", "spares") == "line 1: the name at column 62 isn't allowed here"
  expect refusal(`"a": 1`, `"a": 1, "a": 2`) != "accepted"
  expect refusal(`"a": 1`, `"a": 0`).contains("old_plan")
  expect refusal(`"101"`, `"1\n01"`) == `the name "1\n01" is blank or can't be printed`
  expect refusal(`"a"`, `""`) == `the name "" is blank or can't be printed`
  expect parse(pair, ["110"]) fails Invalid {
    message: "an outage is allowed in room 110, which no point covers",
  }
}

test "each point has its own radio, which needn't support its old channel" {
  expect parse(with_radios).points.map(point => copy point.radio) == [
    Radio { band: :ghz_2_4 },
    Radio { band: :ghz_5, width: 80, channels: [52, 100] },
    Radio { band: :ghz_5, width: 40 },
  ]
}

fn radio_refusal(before: Str, after: Str) -> Text { refusal(before, after, with_radios) }

test "radios has to list just the site's points" {
  east = `"east": {"band": "2.4", "width": 20},`
  expect radio_refusal(east, "") == "radios leaves out east"
  expect radio_refusal(east, east + east.replace("east", "west"))
    == "radios names west, which isn't in old_plan"
  expect refusal("[11]", `[11], "radios": {}`) == "radios leaves out a"
  expect refusal("[11]", `[11], "radios": null`) == `"radios": is null`
}

test "a radio with a wrong field is refused by its point's name" {
  (before, after, message) = each(
    (
      "channels",
      "chanels",
      `"radios.lobby.chanels": line 5: chanels isn't allowed here. Did you mean channels?`,
    ),
    (`"band": "2.4", `, "", `"radios.east.band": is needed`),
    (`, "width": 20`, "", `"radios.east.width": is needed`),
    (`"2.4"`, `"6"`, `"radios.east.band": must be "2.4" or "5"`),
    (`"2.4"`, "2.4", `"radios.east.band": must be a string`),
    ("80", "160", `"radios.lobby.width": must be 20, 40 or 80`),
    ("20", "40", `"radios.east": must have width 20 in band "2.4"`),
    ("80", `80, "width": 20`, `"radios.lobby.width": appears twice`),
    ("[52, 100]", "null", `"radios.lobby.channels": is null`),
  )
  expect radio_refusal(before, after) == message
}

test "a channel that doesn't fit its point is refused, and so is a new one that's unsupported" {
  misfit = "which doesn't fit its band and width"
  expect radio_refusal("36", "165") == "old_plan gives lobby channel 165, {misfit}"
  expect radio_refusal(`"east": 6`, `"east": 14`) == "new_plan gives east channel 14, {misfit}"
  expect radio_refusal("100", "6") == "radios gives lobby channel 6, {misfit}"
  expect radio_refusal("[52, 100]", each("[56]", "[]"))
    == "new_plan gives lobby channel 52, which it doesn't support"
}

test "a channel below 1 is refused by its point's name only in a file with radios" {
  expect radio_refusal("36", "0") == `"old_plan.lobby": must be at least 1`
  expect radio_refusal("44", "-1") == `"new_plan.bar": must be at least 1`
  expect radio_refusal("100", "0") == `"radios.lobby.channels[1]": must be at least 1`
  expect refusal(`"a": 1`, `"a": 0`) == `"old_plan.*": must be at least 1`
}

test "neighbors may overlap in the old plan, but not in the new one" {
  expect radio_refusal("149", "48") == "accepted"
  expect radio_refusal("44", "64")
    == "new_plan puts lobby and bar on overlapping channels 52 and 64, but they interfere"
  expect radio_refusal("44", "52")
    == "new_plan puts lobby and bar on channel 52, but they interfere"
}

test "a damaged file is read or refused, and never panics" (position: u16, new_byte: u8?) {
  var contents = copy each(pair, with_radios).bytes
  at = Int(position) % contents.size
  if new_byte is some(byte) { contents[at] = byte } else { contents.truncate(at) }
  _ = parse(contents) catch _ { return }
}
