import error
import ./fake_controller { points_json }
import ./samples { hotel_of }

fn survey_from(reply: Str) -> List<Listing> {
  var http = web.FakeHttp { replies: [web.reply(200, reply)] }
  controller = Controller.new(web.Client { site: web.site("https://controller.example") })
  with Http = edit http { controller.survey(hotel_of([(1, 2), (3, 4)])) }
}

test "a survey is matched to the hotel's points by name" {
  reply = """
    \{"points": \{
      "annex": \{"channel": 1, "is_serving": true, "devices": 0, "revision": 0},
      "b": \{"channel": 3, "next_channel": 4, "is_serving": false, "devices": 2, "revision": 7}}}
    """
  expect survey_from(reply) == [
    :unlisted,
    :sound(Reading { channel: 3, next_channel: 4, is_serving: false, devices: 2, revision: 7 }),
  ]
}

test "an entry that doesn't say whether its point is serving is bad" {
  reply = `{"points": {"a": {"channel": 1, "devices": 0, "revision": 0}}}`
  expect survey_from(reply) == [:bad("is_serving is needed", [1]), :unlisted]
}

test "a reply that isn't JSON, or has no object of points, is a failed survey" {
  reply = each(
    "",
    "<html>",
    `{"points": {"annex": }}`,
    "null",
    "[]",
    `{}`,
    `{"points": null}`,
    `{"points": []}`,
    `{"points": "{}"}`,
    `{"points": {}, "points": {}}`,
  )
  expect survey_from(reply) fails error.Error { .. }
}

const sound_entry = `{"channel": 1, "is_serving": true, "devices": 0, "revision": 0}`

// Surveys a's entries, beside a sound one for b.
fn listing_from(entries: [Str]) -> Listing {
  others: List<(Text, Text)> = [("b", sound_entry)]
  survey = survey_from(points_json(entries.map(entry => (copy "a", copy entry)) + others))
  expect survey[1] == :sound(Reading { channel: 1 })
  survey[0]
}

test "a bad entry gives each valid channel that it names, and what's wrong" {
  expect listing_from(["null"]) == :bad("it is null", [])
  expect listing_from([`[{"channel": 5}]`]) == :bad("it must be an object", [])
  expect listing_from([`{"devices": 5, "old": {"channel": 5}}`]) == :bad("channel is needed", [])
  expect listing_from([`{"channel": "5", "next_channel": 6.0 }`])
    == :bad("channel must be a whole number", [6])
  expect listing_from([`{"channel": 5, "next_channel": 0}`])
    == :bad("next_channel must be at least 1", [5])
  expect listing_from([`{"\u0063hannel": 5, "channel": 6}`])
    == :bad("channel appears twice", [5, 6])
  expect listing_from([`{"channel": 5}`, sound_entry]) == :bad("it appears more than once", [5, 1])
}

test "an entry isn't bad for a whole number with a point, a null next channel or an unknown field" {
  deep = "[".repeat(200) + "]".repeat(200)
  fields: Text = each("1.0", `1, "next_channel": null`, `1, "x": 1, "x": 2`, `1, "x": ` + deep)
  expect listing_from([sound_entry.replace("1", fields)]) == :sound(Reading { channel: 1 })
}

fn check_ignored(before: [(Text, Text)], after: [(Text, Text)]) {
  ours: List<(Text, Text)> = [("a", sound_entry)]
  expect survey_from(points_json(before + ours + after))
    == [:sound(Reading { channel: 1 }), :unlisted]
}

// There are few names, so that they're often repeated.
type Outsider = annex | store | aa

fn outsiders_json(outsiders: [(Outsider, json.Sample)]) -> List<(Text, Text)> {
  outsiders.map(((outsider, value)) => (copy outsider.name, value.tree().json()))
}

test "entries for points outside the site file change no survey, whatever they hold" (
  before: List<(Outsider, json.Sample)>,
  after: List<(Outsider, json.Sample)>,
) {
  check_ignored(outsiders_json(before), outsiders_json(after))
}

test "an outsider's entry may be JSON that a strict reader refuses" {
  deep = "[".repeat(20_000) + "]".repeat(20_000)
  entry: Text = each(deep, `{"channel": 1, "channel": 2}`, `{"\ud83d": "\ud83d"}`, "1e999999")
  check_ignored([("store", entry)], [("store", sound_entry)])
}
