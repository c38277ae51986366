const pair = """
  \{"old_plan": \{"a": 1, "b": 6}, "new_plan": \{"a": 6, "b": 1}, "spare_channels": [11],
   "interference": \{"a": ["b"]}, "coverage": \{"a": ["101", "102"], "b": ["102"]}}
  """

// Returns why the file is refused once `before` is replaced by `after`.
fn refusal(before: Str, after: Str) -> Text {
  _ = parse(pair.replace(before, after)) catch e { return e.message }
  "accepted"
}

test "a site has its plans, neighbors and rooms" {
  hotel = parse(pair, ["101"])
  expect hotel.points == [
    site.Point { name: "a", old_channel: 1, new_channel: 6, neighbors: [1], rooms: [0, 1] },
    site.Point { name: "b", old_channel: 6, new_channel: 1, neighbors: [0], rooms: [1] },
  ]
  expect hotel.rooms == [
    site.Room { name: "101", points: [0], is_outage_allowed: true },
    site.Room { name: "102", points: [0, 1] },
  ]
  expect hotel.spare_channels == [11]
}

test "a neighbor or a room that's listed twice counts once" {
  repeated = pair.replace(`["b"]`, `["b", "b"], "b": ["a"]`).replace(`["102"]`, `["102", "102"]`)
  expect parse(repeated).points == parse(pair).points
  expect parse(repeated).rooms == parse(pair).rooms
}

test "neighbors may share a channel in the old plan, but not in the new one" {
  expect refusal(`"b": 6`, `"b": 1`) == "accepted"
  expect refusal(`"b": 1`, `"b": 6`) == "new_plan puts a and b on channel 6, but they interfere"
}

test "every section has to agree on the points" {
  expect refusal(`, "b": 1`, "") == "new_plan leaves out b"
  expect refusal(`"b": 1`, `"b": 1, "c": 1`) == "new_plan names c, which isn't in old_plan"
  expect refusal(`["b"]`, `["c"]`) == "interference names c, which isn't in old_plan"
  expect refusal(`["b"]`, `["a"]`) == "a is listed as interfering with itself"
  expect refusal(`, "b": ["102"]`, "") == "coverage leaves out b"
  expect refusal(`"b": ["102"]`, `"c": ["102"]`) == "coverage names c, which isn't in old_plan"
}

test "misspelled, repeated and impossible values are refused" {
  expect refusal("spare_channels", "spares") == "line 1: the name at column 62 isn't allowed here"
  expect refusal(`"a": 1`, `"a": 1, "a": 2`) != "accepted"
  expect refusal(`"a": 1`, `"a": 0`).contains("old_plan")
  expect refusal(`"101"`, `"1\n01"`) == `the name "1\n01" is blank or can't be printed`
  expect refusal(`"a"`, `""`) == `the name "" is blank or can't be printed`
  expect parse(pair, ["110"]) fails Invalid {
    message: "an outage is allowed in room 110, which no point covers",
  }
}

test "a damaged file is read or refused, and never panics" (position: u16, new_byte: u8?) {
  var contents = copy pair.bytes
  at = Int(position) % contents.size
  if new_byte is some(byte) { contents[at] = byte } else { contents.truncate(at) }
  _ = parse(contents) catch _ { return }
}
