import ./samples { hotel_of }

fn survey_from(reply: Str) -> List<Reading?> {
  var http = web.FakeHttp { replies: [web.reply(200, reply)] }
  controller = Controller.new(web.Client { site: web.site("https://controller.example") })
  with Http = edit http { controller.survey(hotel_of([(1, 2), (3, 4)])) }
}

test "a survey is matched to the hotel's points by name" {
  reply = """
    \{"points": \{
      "annex": \{"channel": 1, "is_serving": true, "devices": 0, "revision": 0},
      "b": \{"channel": 3, "next_channel": 4, "is_serving": false, "devices": 2, "revision": 7}}}
    """
  expect survey_from(reply)
    == [none, Reading { channel: 3, next_channel: 4, is_serving: false, devices: 2, revision: 7 }]
}

test "a survey that doesn't say whether a point is serving is refused" {
  reply = `{"points": {"a": {"channel": 1, "devices": 0, "revision": 0}}}`
  expect survey_from(reply) fails error.Error { .. }
}
