import random
import ./airspace { PointState, Reading }
import ./samples { hotel_of, random_hotel }
import ./site { Site }

// A night, and the readings that the test gives it.
type Bench { night: Night, readings: List<Reading> }

// Every point starts on its old channel, with a device.
fn Bench.new(take hotel: Site, at_once: AtOnce = 8) -> Bench {
  readings = hotel.points.map(point => Reading { channel: point.old_channel, devices: 1 })
  air = Airspace.new(hotel, readings.map(reading => PointState { reading }))
  Bench { night: Night.new(air, Schedule.new(), Pace { at_once, nudge_wait: 30s }), readings }
}

// Runs a round, and describes its requests.
fn Bench.at(edit self, now: Duration, nudges: [NudgeResult] = [], is_open: Bool = true) -> Text {
  round = @night.advance(@readings.map(reading => Listing.sound(reading)), nudges, now, is_open)
  round.requests
    .map(request => match request {
      :nudge(point, toward) => "nudge {point} toward {toward}"
      :retune(retune) => "retune {retune.point} to {retune.move.to}"
      :cancel(point, _) => "cancel {point}"
    })
    .join(", ")
}

const accepted = [NudgeResult { point: 0, is_accepted: true }]
const refused = [NudgeResult { point: 0, is_accepted: false }]

// Point 0 wants channel 2, and shares a room with point 1, which stays.
fn one_move() -> Bench { Bench.new(hotel_of([(1, 2), (6, 6)], rooms: [[0, 1]])) }

test "a point is retuned once its devices have left" {
  var bench = one_move()
  expect bench.at(0s) == "nudge 0 toward [1]"
  expect bench.at(1s, accepted) == ""
  bench.readings[0].devices = 0
  expect bench.at(2s) == "retune 0 to 2" and not bench.night.is_over(true)
  bench.readings[0] = Reading { channel: 2, revision: 1 }
  expect bench.at(3s) == ""
    and bench.night.is_over(true)
    and bench.night.finish([], :window_closed).is_complete()
}

test "devices aren't nudged toward a point that's down or retuning, or in another room" {
  var bench = Bench.new(hotel_of([(1, 2), (3, 3), (4, 4), (5, 5), (6, 6), (7, 7)], rooms: [
    [0, 1, 2, 3],
    [0, 3, 4],
    [4, 5],
  ]))
  bench.readings[1].is_serving = false
  bench.readings[2].next_channel = 9
  expect bench.at(0s) == "nudge 0 toward [3, 4]"
}

test "points that start together don't nudge their devices toward each other" {
  var bench = Bench.new(hotel_of([(1, 2), (3, 4), (6, 6)], rooms: [[0, 1, 2]]))
  expect bench.at(0s) == "nudge 0 toward [2], nudge 1 toward [2]"
}

test "a point doesn't start moving while devices are being sent to it" {
  var bench = Bench.new(hotel_of([(1, 2), (3, 4), (6, 6)], rooms: [[0, 1, 2]]))
  bench.readings[2].is_serving = false
  expect bench.at(0s) == "nudge 0 toward [1]"
  bench.readings[2].is_serving = true
  expect bench.at(1s) == "" and bench.at(2s, accepted) == ""
  bench.readings[0].devices = 0
  expect bench.at(3s) == "retune 0 to 2, nudge 1 toward [2]"
}

test "devices that had nowhere to go are nudged if a point comes back before the retune" {
  var bench = Bench.new(hotel_of([(1, 2), (6, 6)], rooms: [[0, 1]], allows_outages: true))
  bench.readings[1].is_serving = false
  expect bench.at(0s) == ""
  is_back = each(false, true)
  bench.readings[1].is_serving = is_back
  expect bench.at(1s) == if is_back { "nudge 0 toward [1]" } else { "retune 0 to 2" }
}

test "devices that had nowhere to go are nudged if the room's other move is dropped" {
  hotel = hotel_of([(1, 2), (3, 4), (6, 6)], [(1, 2)], rooms: [[0, 1]], allows_outages: true)
  var bench = Bench.new(hotel)
  expect bench.at(0s) == ""
  bench.readings[2].next_channel = 4
  expect bench.at(1s) == "nudge 0 toward [1]"
}

test "a device that won't leave holds up the move only for the nudge's wait" {
  var bench = one_move()
  _ = bench.at(0s)
  expect bench.at(1s, accepted) == "" and bench.at(30s) == ""
  expect bench.at(31s) == "retune 0 to 2"
}

test "a nudge that fails is tried again after longer and longer rests" {
  var bench = one_move()
  _ = bench.at(0s)
  for (failed_at, retried_at) in [(1s, 11s), (12s, 32s), (33s, 73s)] {
    expect bench.at(failed_at, refused) == "" and bench.at(retried_at - 1s) == ""
    expect not bench.night.is_over(true)
    expect bench.at(retried_at) == "nudge 0 toward [1]"
  }
}

test "rests stop growing at about 43 minutes" {
  var bench = one_move(), now = 0s
  _ = bench.at(now)
  for seconds in [10, 20, 40, 80, 160, 320, 640, 1280, 2560, 2560, 2560] {
    _ = bench.at(now, refused)
    now += 1s * seconds
    expect bench.at(now - 1s) == "" and bench.at(now) == "nudge 0 toward [1]"
  }
}

test "a retune that's lost is canceled until the controller agrees, and then begun again" {
  var bench = one_move()
  bench.readings[0].devices = 0
  _ = bench.at(0s)
  expect bench.at(1s, accepted) == "retune 0 to 2" and bench.at(10s) == ""
  expect bench.at(11s) == "cancel 0" and bench.at(12s) == "" and bench.at(21s) == "cancel 0"
  expect bench.night.air.states[0].occupies(2)
  bench.readings[0].revision = 1
  expect bench.at(22s) == "" and not bench.night.air.states[0].occupies(2)
  expect bench.at(32s) == "nudge 0 toward [1]"
}

test "a retune that's on its way is canceled as soon as the room's other point fails" {
  var bench = one_move()
  bench.readings[0].devices = 0
  _ = bench.at(0s)
  expect bench.at(1s, accepted) == "retune 0 to 2"
  bench.readings[1].is_serving = false
  expect bench.at(2s) == "cancel 0"
  expect bench.at(3s) == "" and bench.at(12s) == "cancel 0"
}

test "a move is dropped if the room's other point fails, and waits for it to recover" {
  var bench = one_move()
  _ = bench.at(0s)
  _ = bench.at(1s, accepted)
  bench.readings[1].is_serving = false
  expect bench.at(1m) == "" and not bench.night.is_over(true)
  bench.readings[1].is_serving = true
  expect bench.at(2m) == "nudge 0 toward [1]"
}

test "closing the window drops a move that hasn't been sent" {
  var bench = one_move()
  bench.readings[0].devices = 0
  _ = bench.at(0s)
  expect bench.at(1s, accepted, is_open: false) == "" and bench.night.is_over(false)
}

test "moves run side by side up to the limit, and one that ends makes room" {
  var bench = Bench.new(hotel_of([(1, 2), (1, 2), (1, 2)]), at_once: 2)
  _ = bench.at(0s)
  expect bench.at(1s) == "retune 0 to 2, retune 1 to 2" and bench.at(2s) == ""
  bench.readings[1] = Reading { channel: 2, revision: 1 }
  _ = bench.at(3s)
  expect bench.at(4s) == "retune 2 to 2"
}

test "nobody is parked on the way to either channel that an outdated entry names" {
  // a and b swap, and c is a's neighbor.
  var bench = Bench.new(hotel_of([(1, 2), (2, 1), (5, 5)], [(0, 1), (0, 2)], [9]))
  bench.readings[2] = Reading { channel: 2, next_channel: 7, revision: -1 }
  expect bench.at(0s) == "" and bench.at(1s) == ""
  expect bench.night.finish([], :window_closed).entries[0].remark == "wants 2, but c is in the way"
}

// Points that fail, recover and get retuned by others at any time, and retunes that arrive late.
type Storm {
  hotel: Site,
  rng: random.Rng,
  points: List<Reading>,
  in_transit: List<Retune> = [],  // sent, and neither accepted nor canceled
  now: Duration = 0s,
  nudged_at: Map<PointId, Duration> = Map(),  // since their last retune
  nudge_results: List<NudgeResult> = [],
}

// Returns the points that someone else has just retuned.
fn Storm.stir(edit self, is_calm: Bool) -> List<PointId> {
  var meddled = List<PointId>()
  for id, edit point in @points {
    if point.next_channel is some(next) and @rng.below(2) == 0 {
      (point.channel, point.next_channel) = (next, none)
    }

    if not is_calm and point.next_channel is none and @rng.below(40) == 0 {
      (point.next_channel, point.revision) = (Channel(@rng.below(4) + 1), point.revision + 1)
      meddled.push(id)
    }

    point.is_serving = is_calm or @rng.below(10) > 0
    point.devices = @rng.below(2)
  }

  for retune in replace(edit @in_transit, []) {
    edit point = @points[retune.point]
    if point.revision != retune.move.revision { continue }
    if @rng.below(2) == 0 {
      @in_transit.push(retune)
    } else {
      (point.next_channel, point.revision) = (retune.move.to, point.revision + 1)
    }
  }

  meddled
}

// The points that share `room` with `point`, were just seen serving, and have no retune coming.
fn Storm.backups(self, survey: [Listing], point: PointId, room: Int) -> List<PointId> {
  @hotel.rooms[room].points.filter(other => {
    other != point
      and survey[other] is :sound(Reading { is_serving: true, next_channel: none, .. })
      and not @in_transit.any(retune => retune.point == other)
  })
}

fn Storm.check_harmless(self, retune: Retune, survey: [Listing]) {
  (point, to) = (retune.point, retune.move.to)
  expect @hotel.points[point].rooms.all(room => not @backups(survey, point, room).is_empty())
  for other in @hotel.points[point].neighbors {
    expect @points[other].channel != to and @points[other].next_channel != to
    expect not @in_transit.any(sent => sent.point == other and sent.move.to == to)
  }
}

fn Storm.receive(edit self, request: Request, survey: [Listing], is_calm: Bool) {
  match request {
    :nudge(point, toward) => {
      backups = @hotel.points[point].rooms.flat_map(room => @backups(survey, point, room))
      expect toward.all(other => backups.has(other))
      is_accepted = is_calm or @rng.below(5) > 0
      if is_accepted { @nudged_at[point] = @now }
      @nudge_results.push(NudgeResult { point, is_accepted })
    }
    :retune(retune) => {
      expect @nudged_at.swap_remove(retune.point) is some(at) and @now - at < 3m
      @check_harmless(retune, survey)
      @in_transit.push(retune)
    }
    :cancel(point, revision) => if @points[point].revision == revision {
      @points[point].revision += 1
    }
  }
}

test "no rule is broken while points come and go, and the night finishes once they settle" (
  seed: u32,
) {
  hotel = random_hotel(seed, 8, 3, 8)
  points = hotel.points.map(point => Reading { channel: point.old_channel })
  var storm = Storm { hotel, rng: random.new(u64(seed)), points }
  var night = Bench.new(hotel, at_once: 3).night
  for tick in 0..1000 {
    is_calm = tick >= 40
    meddled = storm.stir(is_calm)
    var survey = storm.points.map(point => Listing.sound(point))
    if not is_calm and storm.rng.below(3) == 0 {
      // An unlisted point is taken to keep its channel, since nothing shows another's retune of it.
      unlisted = storm.rng.below(8)
      if not meddled.has(unlisted) { survey[unlisted] = :unlisted }
    }

    if not is_calm and storm.rng.below(3) == 0 {
      garbled = storm.rng.below(8)
      real = storm.points[garbled]
      survey[garbled] = :bad("", [real.channel, real.next_channel else real.channel])
    }

    was_out_of_reach = not is_calm and storm.rng.below(15) == 0
    storm.now += if was_out_of_reach { 1s * storm.rng.below(600) } else { 4s }
    round = night.advance(survey, replace(edit storm.nudge_results, []), storm.now, true)
    for request in round.requests { storm.receive(request, survey, is_calm) }
    for retune in storm.in_transit {
      may_arrive = storm.points[retune.point].revision == retune.move.revision
      if may_arrive { storm.check_harmless(retune, survey) }
    }

    expect night.air.states.count(state => state.stage is not :idle) <= 3
    if is_calm and night.is_over(true) { break }
  }

  expect night.finish([], :window_closed).is_complete()
  expect storm.points.map(point => point.channel) == hotel.points.map(point => point.new_channel)
}
