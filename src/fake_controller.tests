// A controller that knows where its points really are, and fails the test when a rule is broken.
import json
import server/scenarios { FakeResponse, PeerRequest, Peers }
import ./site { Channel, Direction, PointId, Site }
import ./spectrum_model
import ./radio { Radio }
import ./wait_model { target_of }

const retune_time: Duration = 4s

pub type Condition = healthy | down | unlisted | refuses | dies_when_retuned | keeps_devices

pub data FakePoint {
  channel: Channel,
  retune: (Channel, Moment)? = none,  // where it's going, and when it gets there
  revision: Int = 0,
  is_nudged: Bool = false,
  condition: Condition = :healthy,
  garbled: (Text, Int)? = none,  // what's listed in place of its entry, and from which survey on
}

fn FakePoint.is_serving(self) -> Bool { @retune is none and @condition is not :down }

pub shared type FakeController {
  pub hotel: Site = Site.new([]),
  pub points: List<FakePoint> = [],
  pub allowed_outages: List<Text> = [],
  pub window_end: Moment = Moment.epoch(),
  pub nudges: List<Text> = [],   // such as "a toward b c"
  pub retunes: List<Text> = [],  // each that was accepted, such as "a 11"
  pub most_at_once: Int = 0,
  pub surveys: Int = 0,
  pub outsiders: List<(Text, Text)> = [],  // names that aren't in the hotel, and their JSON
}

pub fn FakeController.install(edit self, take hotel: Site) {
  @points = hotel.points.map(point => FakePoint { channel: point.old_channel })
  @hotel = hotel
}

// Leaves the points where they are.
pub fn FakeController.set_plan(edit self, take hotel: Site) { @hotel = hotel }

pub fn FakeController.set_direction(edit self, direction: Direction) {
  @hotel.direction = direction
}

pub fn FakeController.set_window_end(edit self, end: Moment) { @window_end = end }

pub fn FakeController.allow_outage(edit self, room: Str) { @allowed_outages.push(room) }

pub fn FakeController.set_condition(edit self, point: PointId, condition: Condition) {
  @points[point].condition = condition
}

// Moves a point without the program's asking.
pub fn FakeController.set_channel(edit self, point: PointId, channel: Channel) {
  (@points[point].channel, @points[point].retune) = (channel, none)
}

// Puts a point back to revision 0, as replacing it would.
pub fn FakeController.reset(edit self, point: PointId, channel: Channel) {
  @points[point] = FakePoint { channel }
}

// Lists a point that isn't in the hotel.
pub fn FakeController.add_outsider(edit self, name: Str, entry: Str) {
  @outsiders.push((name, entry))
}

// Lists `entry` for a point, after that many more surveys with its true one.
pub fn FakeController.garble(edit self, point: PointId, entry: Str, after_surveys: Int = 0) {
  @points[point].garbled = (entry, @surveys + after_surveys + 1)
}

pub fn FakeController.mend(edit self, point: PointId) { @points[point].garbled = none }

pub fn FakeController.channels(self) -> List<Channel> { @points.map(point => point.channel) }

pub FakeController is Peers {
  fn respond(edit self, request: PeerRequest) -> FakeResponse {
    expect request.header("authorization") == "Bearer placeholder"
    @finish_retunes(request.at)
    if request.route == ["GET", "points"] {
      @surveys += 1
      return FakeResponse { body: @statuses() }
    }

    id = @find(request.text_at("point"))
    match request.route {
      ["POST", "nudge"] => @nudge(id, request)
      ["POST", _] if request.int_at("revision") != @points[id].revision => return FakeResponse {
        status: 409,
      }
      ["POST", "cancel"] => @points[id].revision += 1
      ["POST", "retune"] if @points[id].condition is :refuses => return FakeResponse { status: 422 }
      ["POST", "retune"] => @retune(id, request.int_at("channel"), request.at)
      else => panic("an unknown route")
    }

    FakeResponse { status: 202 }
  }
}

fn FakeController.find(self, name: Str) -> PointId {
  @hotel.points.find_where(point => point.name == name) else panic("an unknown point")
}

pub fn FakeController.finish_retunes(edit self, now: Moment) {
  for edit point in @points {
    if point.retune is some((channel, done_at)) and done_at <= now {
      if point.condition is :dies_when_retuned { continue }
      (point.channel, point.retune, point.is_nudged) = (channel, none, false)
    }
  }
}

fn FakeController.statuses(self) -> Text {
  var listed = copy @outsiders
  for id, point in @points {
    if point.condition is :unlisted { continue }
    if point.garbled is some((entry, from)) and @surveys >= from {
      listed.push((@hotel.points[id].name, entry))
      continue
    }

    var status = json.object()
      .put("channel", point.channel)
      .put("is_serving", point.is_serving())
      .put("devices", if point.is_nudged and point.condition is not :keeps_devices { 0 } else { 3 })
      .put("revision", point.revision)
    if point.retune is some((channel, _)) { status = status.put("next_channel", channel) }
    listed.push((@hotel.points[id].name, status.finish()))
  }

  points_json(listed)
}

// Writes a survey's reply from names and their JSON. Unlike json.object, it can repeat a name.
pub fn points_json(entries: [(Text, Text)]) -> Text {
  members = entries.map(((name, entry)) => "{json.quote(name)}: {entry}")
  "\{\"points\": \{{members.join(", ")}}}"
}

fn FakeController.nudge(edit self, id: PointId, request: PeerRequest) {
  toward = List.filled_by(request.int_at("toward.size"), at => request.text_at("toward.{at}"))
  expect not toward.is_empty()
  for name in toward {
    other = @find(name)
    expect other != id and @hotel.rooms.any(room => room.points.has(id) and room.points.has(other))
  }

  @points[id].is_nudged = true
  @nudges.push("{@hotel.points[id].name} toward {toward.join(" ")}")
}

fn FakeController.retune(edit self, id: PointId, channel: Channel, now: Moment) {
  expect now < @window_end and @points[id].is_serving()
  is_park = channel != target_of(@hotel, id)
  expect not is_park or @hotel.spare_channels.has(channel)
  radio = @hotel.points[id].radio
  expect spectrum_model.supports(radio, channel)
  for other in @hotel.points[id].neighbors {
    neighbor = @hotel.points[other]
    var taken: List<Channel> = [@points[other].channel]

    // Only old channels may overlap each other.
    if is_park or @hotel.direction is :forward { taken.push(target_of(@hotel, other)) }
    if @points[other].retune is some((next, _)) { taken.push(next) }
    expect not taken.any(held => spectrum_model.overlap(radio, channel, neighbor.radio, held))
  }

  for room in @hotel.rooms {
    if not room.points.has(id) or @allowed_outages.has(room.name) { continue }
    expect room.points.any(other => other != id and @points[other].is_serving())
    expect @points[id].is_nudged
  }

  @points[id].retune = (channel, now + retune_time)
  @points[id].revision += 1
  @retunes.push("{@hotel.points[id].name} {channel}")
  @most_at_once = max(@most_at_once, @points.count(point => point.retune is not none))
}

data WrittenRadio is json.Json { band: Text, width: Int, channels: List<Channel>? }

fn WrittenRadio.new(radio: Radio) -> WrittenRadio {
  band = if radio.band is :ghz_5 { "5" } else { "2.4" }
  WrittenRadio { band, width: radio.width, channels: radio.channels }
}

pub fn site_json(hotel: Site) -> Text {
  old_plan = Map.of(hotel.points, point => (point.name, point.old_channel))
  new_plan = Map.of(hotel.points, point => (point.name, point.new_channel))
  interference = Map.of(hotel.points, point => {
    (point.name, point.neighbors.map(other => hotel.points[other].name))
  })

  coverage = Map.of(hotel.points, point => {
    (point.name, point.rooms.map(room => hotel.rooms[room].name))
  })

  file = json.object()
    .put("old_plan", old_plan)
    .put("new_plan", new_plan)
    .put("interference", interference)
    .put("coverage", coverage)
    .put("spare_channels", hotel.spare_channels)
  if hotel.points.all(point => point.radio.band is :unknown) { return file.finish() }

  radios = Map.of(hotel.points, point => (point.name, WrittenRadio.new(point.radio)))
  file.put("radios", radios).finish()
}
