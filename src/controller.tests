import ./fake_controller { points_json }
import ./samples { hotel_of }

fn survey_from(reply: Str) -> List<Reading?> {
  var http = web.FakeHttp { replies: [web.reply(200, reply)] }
  controller = Controller.new(web.Client { site: web.site("https://controller.example") })
  with Http = edit http { controller.survey(hotel_of([(1, 2), (3, 4)])) }
}

test "a survey is matched to the hotel's points by name" {
  reply = """
    \{"points": \{
      "annex": \{"channel": 1, "is_serving": true, "devices": 0, "revision": 0},
      "b": \{"channel": 3, "next_channel": 4, "is_serving": false, "devices": 2, "revision": 7}}}
    """
  expect survey_from(reply)
    == [none, Reading { channel: 3, next_channel: 4, is_serving: false, devices: 2, revision: 7 }]
}

test "a survey that doesn't say whether a point is serving is refused" {
  reply = `{"points": {"a": {"channel": 1, "devices": 0, "revision": 0}}}`
  expect survey_from(reply) fails error.Error { .. }
}

test "a reply that isn't JSON, or has no object of points, is a failed survey" {
  reply = each(
    "",
    "<html>",
    `{"points": {"annex": }}`,
    "null",
    "[]",
    `{}`,
    `{"points": null}`,
    `{"points": []}`,
    `{"points": "{}"}`,
    `{"points": {}, "points": {}}`,
  )
  expect survey_from(reply) fails error.Error { .. }
}

const sound_entry = `{"channel": 1, "is_serving": true, "devices": 0, "revision": 0}`

fn check_ignored(before: [(Text, Text)], after: [(Text, Text)]) {
  ours: List<(Text, Text)> = [("a", sound_entry)]
  expect survey_from(points_json(before + ours + after)) == [Reading { channel: 1 }, none]
}

// There are few names, so that they're often repeated.
type Outsider = annex | store | aa

fn outsiders_json(outsiders: [(Outsider, json.Sample)]) -> List<(Text, Text)> {
  outsiders.map(((outsider, value)) => (copy outsider.name, value.tree().json()))
}

test "entries for points outside the site file change no survey, whatever they hold" (
  before: List<(Outsider, json.Sample)>,
  after: List<(Outsider, json.Sample)>,
) {
  check_ignored(outsiders_json(before), outsiders_json(after))
}

test "an outsider's entry may be JSON that a strict reader refuses" {
  deep = "[".repeat(20_000) + "]".repeat(20_000)
  entry: Text = each(deep, `{"channel": 1, "channel": 2}`, `{"\ud83d": "\ud83d"}`, "1e999999")
  check_ignored([("store", entry)], [("store", sound_entry)])
}
