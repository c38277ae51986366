// Decides what to ask of the controller after each survey of the points. It uses no ports, and its
// times are measured from the start of the run.
//
// A move is reserved, nudged, retuned and confirmed. A retune is sent once, and only a survey says
// what became of it. One that doesn't show up is canceled, so that it can't arrive later.
import ./airspace { Airspace, Move, Reading, Retune }
import ./outlook
import ./planner { Step }
import ./report { Report }
import ./schedule { Schedule }
import ./site { Channel, PointId }

const cancel_after: Duration = 10s
const overdue_after: Duration = 2m  // then other points stop being parked for this move's sake
const first_rest: Duration = 10s    // after a failed move, and doubled after each further one
const max_doublings = 8
const failures_until_troubled = 3

pub type AtOnce = Int where it >= 1
pub data Pace { at_once: AtOnce, nudge_wait: Duration }

pub type Request =
  | nudge(point: PointId, toward: List<PointId>)
  | retune(Retune)
  | cancel(point: PointId, revision: Int)

pub data NudgeResult { point: PointId, is_accepted: Bool }

// What to send, and lines for the log.
pub data Round { requests: List<Request> = [], news: List<Text> = [] }

type Phase =
  | unnudged(to: Channel)  // stays so only while its devices have nowhere to go
  | nudging(to: Channel)
  | draining(to: Channel, until: Duration)
  | retuning(since: Duration, cancel_at: Duration)

data Setback { failures: Size = 0, rest_until: Duration = 0s }

pub type Night {
  pub readonly air: Airspace,
  pub readonly schedule: Schedule,
  pace: Pace,
  active: Map<PointId, Phase>,
  setbacks: Map<PointId, Setback> = Map(),
  now: Duration = 0s,
}

// Moves that `air` has from an earlier run are canceled at once, unless they've arrived.
pub fn Night.new(take air: Airspace, take schedule: Schedule, pace: Pace) -> Night {
  var active = Map<PointId, Phase>()
  for point, radio in air.radios {
    if radio.stage is :unconfirmed(_) { active[point] = :retuning(0s, 0s) }
  }

  Night { air, schedule, pace, active }
}

// Takes in a survey, which has a reading for each point that the controller listed.
pub fn Night.advance(
  edit self,
  survey: [Reading?],
  nudges: [NudgeResult],
  now: Duration,
  is_open: Bool,
) -> Round {
  require survey.size == @air.radios.size

  @now = now
  var round = Round {}
  for point, reading in survey {
    if @air.observe(point, reading) is some(move) { @settle(point, move, edit round) }
  }

  for nudge in nudges { @hear_nudge(nudge, edit round) }
  @cancel_lost_retunes(edit round)
  @schedule.update(@air.hotel, outlook.positions(@air, @troubled()))

  if is_open {
    // Dropping a move frees a point to take devices, and starting one rules it out, so the order
    // matters.
    due = @schedule.due(@air.hotel)
    @drop_overtaken(due, edit round)
    @retune_ready(edit round)
    @start_moves(due)
    @nudge_devices(edit round)
  } else {
    @drop_reservations()
  }

  round
}

// While the window is open, it's worth waiting for a point that's down or failing to recover.
pub fn Night.is_over(self, is_open: Bool) -> Bool {
  is_healthy = @troubled().is_empty() and @air.radios.all(radio => radio.reading.is_steady())
  is_at_end = @schedule.remaining.is_empty() and (@schedule.obstacles.is_empty() or is_healthy)
  @active.is_empty() and (is_at_end or not is_open)
}

pub fn Night.report(self) -> Report { Report.new(@air, @troubled(), @schedule.obstacles) }

fn Night.name(self, point: PointId) -> Str { @air.hotel.points[point].name }

fn Night.is_resting(self, point: PointId) -> Bool {
  @setbacks.get(point) is some(setback) and @now < setback.rest_until
}

fn Night.troubled(self) -> Set<PointId> {
  var troubled = Set<PointId>()
  for point, setback in @setbacks {
    if setback.failures >= failures_until_troubled and @is_resting(point) { troubled.add(point) }
  }

  for point, phase in @active {
    if phase is :retuning(since, _) and @now >= since + overdue_after { troubled.add(point) }
  }

  troubled
}

fn Night.note_failure(edit self, point: PointId) {
  edit setback = @setbacks.get_or_insert(point, Setback {})
  setback.rest_until = @now + first_rest * (1 << min(setback.failures, max_doublings))
  setback.failures += 1
}

fn Night.settle(edit self, point: PointId, move: Move, edit round: Round) {
  _ = @active.swap_remove(point)
  channel = @air.radios[point].reading.channel
  if channel == move.to {
    _ = @setbacks.swap_remove(point)
    round.news.push("{@name(point)} is confirmed on channel {channel}")
  } else {
    @note_failure(point)
    round.news.push("{@name(point)} didn't move to channel {move.to}, and is on {channel}")
  }
}

fn Night.release(edit self, point: PointId) {
  @air.release(point)
  _ = @active.swap_remove(point)
}

fn Night.drop_reservations(edit self) {
  for point in @active.keys() {
    if @air.radios[point].stage is :reserved(_) { @release(point) }
  }
}

fn Night.hear_nudge(edit self, nudge: NudgeResult, edit round: Round) {
  // The move may have been dropped as the window closed.
  some(:nudging(to)) = @active.get(nudge.point) else return
  if nudge.is_accepted {
    @active[nudge.point] = :draining(to, @now + @pace.nudge_wait)
  } else {
    @release(nudge.point)
    @note_failure(nudge.point)
    round.news.push("{@name(nudge.point)} stays for now, since its devices couldn't be nudged")
  }
}

fn Night.cancel_lost_retunes(edit self, edit round: Round) {
  for point, phase in copy @active {
    :retuning(since, cancel_at) = phase else continue
    :unconfirmed(move) = @air.radios[point].stage else panic("a retuning point has a move")
    if @now < cancel_at or @air.radios[point].reading.revision > move.revision { continue }

    @active[point] = :retuning(since, @now + cancel_after)
    round.requests.push(:cancel(point, move.revision))
    round.news.push("canceling the retune of {@name(point)}, which hasn't been accepted")
  }
}

// The channel that a point is to be sent to, once there's nothing more to do for its devices.
fn Night.ready_for(self, point: PointId) -> Channel? {
  match try @active.get(point) {
    :unnudged(to) if refuges(@air, point).is_empty() => to
    :draining(to, until) if @air.radios[point].reading.devices == 0 or @now >= until => to
    else => none
  }
}

fn Night.drop_overtaken(edit self, due: [Step], edit round: Round) {
  for point in @active.keys() {
    to = @ready_for(point) else continue
    if due.has(Step { point, to }) and @air.is_safe(point, to) { continue }

    @release(point)
    round.news.push("{@name(point)} stays for now, since things changed during its nudge")
  }
}

fn Night.retune_ready(edit self, edit round: Round) {
  for point in @active.keys() {
    to = @ready_for(point) else continue
    retune = @air.commit(point) else panic("a move that isn't safe has been dropped")
    @active[point] = :retuning(@now, @now + cancel_after)
    round.requests.push(:retune(retune))
    verb = if to == @air.hotel.points[point].new_channel { "moving" } else { "parking" }
    round.news.push("{verb} {@name(point)}: {retune.move.from} -> {to}")
  }
}

// A point that never comes back keeps its place among the active, which limits how many points a
// faulty retune can take down.
fn Night.start_moves(edit self, due: [Step]) {
  for step in due {
    if @active.size >= @pace.at_once { return }
    if @is_resting(step.point) or not @air.reserve(step.point, step.to) { continue }
    @active[step.point] = :unnudged(step.to)
  }
}

fn Night.nudge_devices(edit self, edit round: Round) {
  for point in @active.keys() {
    some(:unnudged(to)) = @active.get(point) else continue
    toward = refuges(@air, point)
    if toward.is_empty() { continue }

    @active[point] = :nudging(to)
    round.requests.push(:nudge(point, toward))
  }
}

// The working points that share a room with this one.
fn refuges(air: Airspace, point: PointId) -> List<PointId> {
  var found = Set<PointId>()
  for room in air.hotel.points[point].rooms {
    for other in air.hotel.rooms[room].points {
      if other != point and air.radios[other].is_working() { found.add(other) }
    }
  }

  found.keys()
}
