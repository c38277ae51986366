// Decides what to ask of the controller after each survey of the points. It uses no ports, and its
// times are measured from the start of the run.
//
// A move is reserved, nudged, retuned and confirmed. A retune is sent once, and only a survey says
// what became of it. One that doesn't show up, or turns unsafe on its way, is canceled so that it
// can't arrive later.
import ./airspace { Airspace, Listing, Move, Retune }
import ./outlook
import ./planning { Step }
import ./report { Cutoff, Report }
import ./schedule { Schedule }
import ./site { Channel, PointId }

pub const cancel_after: Duration = 10s
const overdue_after: Duration = 2m   // then other points stop being parked for this move's sake
const first_rest: Duration = 10s     // after a failed move, and doubled after each further one
const max_survey_gap: Duration = 1m  // after a longer one, devices are nudged afresh
const max_doublings = 8
const failures_until_troubled = 3

pub type AtOnce = Int where it >= 1
pub data Pace { at_once: AtOnce, nudge_wait: Duration }

pub type Request =
  | nudge(point: PointId, toward: List<PointId>)
  | retune(Retune)
  | cancel(point: PointId, revision: Int)

pub data NudgeResult { point: PointId, is_accepted: Bool }

// What to send, and lines for the log.
pub data Round { requests: List<Request> = [], news: List<Text> = [] }

type Phase =
  | unnudged(to: Channel)  // stays so only while its devices have nowhere to go
  | nudging(to: Channel)
  | draining(to: Channel, until: Duration)
  | retuning(Watch)

// When to act on a retune that no survey has settled.
data Watch { overdue_at: Duration, cancel_at: Duration, was_canceled: Bool = false }

// A point's failed tries since its last move. `next_try` is none once the night has given up on it.
data Setback { failures: Size = 0, next_try: Duration? = 0s }

pub type Night {
  pub readonly air: Airspace,
  pub readonly schedule: Schedule,
  pace: Pace,
  active: Map<PointId, Phase>,
  setbacks: Map<PointId, Setback> = Map(),
  now: Duration = 0s,  // as of the last survey that worked
}

// Moves that `air` has from an earlier run are overdue from the start. They're canceled at once,
// unless they've arrived.
pub fn Night.new(take air: Airspace, take schedule: Schedule, pace: Pace) -> Night {
  var active = Map<PointId, Phase>()
  for point, state in air.states {
    if state.stage is :unconfirmed(_) {
      active[point] = :retuning(Watch { overdue_at: 0s, cancel_at: 0s })
    }
  }

  Night { air, schedule, pace, active }
}

// Whether `other` is a working point that shares a room with `point`.
spec fn is_refuge(air: Airspace, point: PointId, other: PointId) -> Bool {
  other != point and any room in air.hotel.rooms {
    room.points.has(point) and room.points.has(other) and air.states[other].is_working()
  }
}

spec fn are_refuges(air: Airspace, point: PointId, points: [PointId]) -> Bool {
  every other: PointId { points.has(other) == is_refuge(air, point, other) }
}

spec fn is_draining(active: Map<PointId, Phase>, point: PointId) -> Bool {
  active.get(point) is some(:draining(_, _))
}

// Whether the controller has accepted this move's nudge, in an earlier round or in this one.
spec fn was_nudged(active: Map<PointId, Phase>, nudges: [NudgeResult], point: PointId) -> Bool {
  is_draining(active, point)
    or (active.get(point) is some(:nudging(_))
      and nudges.has(NudgeResult { point, is_accepted: true }))
}

pub spec fn is_unconfirmed(air: Airspace, retune: Retune) -> Bool {
  air.states.get(retune.point) is some(state) and state.stage == :unconfirmed(retune.move)
}

// Takes in a survey, which has a listing for each point.
pub fn Night.advance(
  edit self,
  survey: [Listing],
  nudges: [NudgeResult],
  now: Duration,
  is_open: Bool,
) -> Round {
  require survey.size == @air.states.size

  // **A closed window.** Nothing is asked for but cancels.
  claim is_open or every request in result.requests { request is :cancel(_, _) }

  // **Nudged first.** A retune follows an accepted nudge, unless there's nowhere to go. Its move is
  // already unconfirmed, so the journal gets it.
  claim every request in result.requests {
    if request is :retune(retune) {
      is_unconfirmed(@air, retune)
        and (was_nudged(old @active, nudges, retune.point) or are_refuges(@air, retune.point, []))
    }
  }

  claim every point: PointId {
    if is_draining(@active, point) { was_nudged(old @active, nudges, point) }
  }

  // **Somewhere to go.** A nudge names just the working points that share a room with its own.
  claim every request in result.requests {
    if request is :nudge(point, toward) {
      not toward.is_empty() and are_refuges(@air, point, toward)
    }
  }

  is_after_gap = now - @now > max_survey_gap
  @now = now
  var round = Round {}
  for point, listing in survey {
    invariant round.requests.is_empty()
    invariant every id, phase in @active { (old @active).get(id) == phase }

    if @air.observe(point, listing) is some(move) { @settle(point, move, edit round) }
  }

  for nudge in nudges {
    invariant round.requests.is_empty()
    invariant every point: PointId {
      (if is_draining(@active, point) { was_nudged(old @active, nudges, point) })
        and if @active.get(point) is some(:nudging(_)) {
          (old @active).get(point) is some(:nudging(_))
        }
    }

    @hear_nudge(nudge, edit round)
  }

  if is_after_gap { @drop_reservations() }
  @cancel_lost_retunes(now, edit round)
  @update_schedule()

  if is_open {
    // Dropping a move frees a point to take devices, and starting one rules it out, so the order
    // matters.
    due = @schedule.due(@air.hotel)
    @drop_overtaken(due, edit round)
    @retune_ready(edit round)
    @start_moves(due)
    @nudge_devices(edit round)
  } else {
    @drop_reservations()
  }

  round
}

// A survey has failed. Nothing is learned, but a retune that's lost still has to be canceled.
pub fn Night.advance_without_survey(edit self, now: Duration) -> Round {
  claim every request in result.requests { request is :cancel(_, _) }
  claim identical(@air, old @air)

  var round = Round {}
  @cancel_lost_retunes(now, edit round)
  round
}

// While the window is open, it's worth waiting for a point that's down or failing to recover.
pub fn Night.is_over(self, is_open: Bool) -> Bool {
  is_healthy = @troubled().is_empty() and @air.states.all(state => state.reading.is_steady())
  is_at_end = @schedule.remaining.is_empty() and (@schedule.obstacles.is_empty() or is_healthy)
  @active.is_empty() and (is_at_end or not is_open)
}

// `nudges` has the results that came after the last survey.
pub fn Night.finish(edit self, nudges: [NudgeResult], cutoff: Cutoff) -> Report {
  for nudge in nudges {
    if not nudge.is_accepted { @note_failure(nudge.point) }
  }

  // The schedule may be counting on another try of a point whose moves keep failing. There will be
  // none, so it plans once more, and the report can say who waits for that point.
  if @give_up_on_failing_points() { @update_schedule() }
  Report.new(@air, @troubled(), @schedule.obstacles, cutoff)
}

spec fn starts_no_draining(before: Night, after: Night) -> Bool {
  every point: PointId {
    if is_draining(after.active, point) { is_draining(before.active, point) }
  }
}

fn Night.name(self, point: PointId) -> Str { @air.hotel.points[point].name }

fn Night.update_schedule(edit self) {
  @schedule.update(@air.hotel, outlook.positions(@air, @troubled()))
}

fn Setback.is_resting(self, now: Duration) -> Bool { now < (@next_try else return true) }

fn Setback.keeps_failing(self) -> Bool { @failures >= failures_until_troubled }

fn Night.is_resting(self, point: PointId) -> Bool {
  @setbacks.get(point) is some(setback) and setback.is_resting(@now)
}

// The points that no plan may count on: those whose moves keep failing, while they rest, and those
// whose retune is overdue.
fn Night.troubled(self) -> Set<PointId> {
  var troubled = Set<PointId>()
  for point, setback in @setbacks {
    if setback.keeps_failing() and setback.is_resting(@now) { troubled.add(point) }
  }

  for point, phase in @active {
    if phase is :retuning(watch) and @now >= watch.overdue_at { troubled.add(point) }
  }

  troubled
}

// Leaves out a point whose retune may yet arrive. Returns whether it gave up on any.
fn Night.give_up_on_failing_points(edit self) -> Bool {
  for point, edit setback in @setbacks {
    if setback.keeps_failing() and @air.states[point].stage is not :unconfirmed(_) {
      setback.next_try = none
    }
  }

  @setbacks.any((_, setback) => setback.next_try is none)
}

fn Night.note_failure(edit self, point: PointId) {
  edit setback = @setbacks.get_or_insert(point, Setback {})
  setback.next_try = @now + first_rest * (1 << min(setback.failures, max_doublings))
  setback.failures += 1
}

fn Night.settle(edit self, point: PointId, move: Move, edit round: Round) {
  _ = @active.swap_remove(point)
  channel = @air.states[point].reading.channel
  if channel == move.to {
    _ = @setbacks.swap_remove(point)
    round.news.push("{@name(point)} is confirmed on channel {channel}")
  } else {
    @note_failure(point)
    round.news.push("{@name(point)} didn't move to channel {move.to}, and is on {channel}")
  }
}

fn Night.release(edit self, point: PointId) {
  @air.release(point)
  _ = @active.swap_remove(point)
}

fn Night.drop_reservations(edit self) {
  claim starts_no_draining(old self, self)

  for point in @active.keys() {
    if @air.states[point].stage is :reserved(_) { @release(point) }
  }
}

fn Night.hear_nudge(edit self, nudge: NudgeResult, edit round: Round) {
  if not nudge.is_accepted { @note_failure(nudge.point) }

  // The move may have been dropped as the window closed, or after a gap in the surveys.
  some(:nudging(to)) = @active.get(nudge.point) else return
  if nudge.is_accepted {
    @active[nudge.point] = :draining(to, @now + @pace.nudge_wait)
  } else {
    @release(nudge.point)
    round.news.push("{@name(nudge.point)} stays for now, since its devices couldn't be nudged")
  }
}

fn Night.cancel_lost_retunes(edit self, now: Duration, edit round: Round) {
  claim starts_no_draining(old self, self)
  claim every request in round.requests {
    (old round.requests).has(request) or request is :cancel(_, _)
  }

  for point, phase in copy @active {
    :retuning(watch) = phase else continue
    :unconfirmed(move) = @air.states[point].stage else panic("a retuning point has a move")
    if @air.states[point].reading.revision > move.revision { continue }
    if now < watch.cancel_at and (watch.was_canceled or @air.is_safe(point, move.to)) { continue }

    @active[point] = :retuning(Watch { ..watch, cancel_at: now + cancel_after, was_canceled: true })
    round.requests.push(:cancel(point, move.revision))
    round.news.push("canceling the retune of {@name(point)}, which hasn't been accepted")
  }
}

// The channel that a point is to be sent to, once there's nothing more to do for its devices.
fn Night.ready_for(self, point: PointId) -> Channel? {
  match try @active.get(point) {
    :unnudged(to) if refuges(@air, point).is_empty() => to
    :draining(to, until) if @air.states[point].reading.devices == 0 or @now >= until => to
    else => none
  }
}

fn Night.drop_overtaken(edit self, due: [Step], edit round: Round) {
  claim starts_no_draining(old self, self)
  claim round.requests == old round.requests

  for point in @active.keys() {
    to = @ready_for(point) else continue
    if due.has(Step { point, to }) and @air.is_safe(point, to) { continue }

    @release(point)
    round.news.push("{@name(point)} stays for now, since things changed during its nudge")
  }
}

fn Night.retune_ready(edit self, edit round: Round) {
  claim starts_no_draining(old self, self)
  claim every request in round.requests {
    (old round.requests).has(request)
      or (request is :retune(sent)
        and is_unconfirmed(@air, sent)
        and (is_draining(old @active, sent.point) or are_refuges(@air, sent.point, [])))
  }

  for point in @active.keys() {
    invariant starts_no_draining(old self, self)
    invariant every request in round.requests {
      (old round.requests).has(request)
        or (request is :retune(sent)
          and is_unconfirmed(@air, sent)
          and (is_draining(old @active, sent.point) or are_refuges(@air, sent.point, [])))
    }

    to = @ready_for(point) else continue
    retune = @air.commit(point) else panic("a move that isn't safe has been dropped")
    @active[point] =
      :retuning(Watch { overdue_at: @now + overdue_after, cancel_at: @now + cancel_after })
    round.requests.push(:retune(retune))
    verb = if Step { point, to }.is_park(@air.hotel) { "parking" } else { "moving" }
    round.news.push("{verb} {@name(point)}: {retune.move.from} -> {to}")
  }
}

// A point that never comes back keeps its place among the active, which limits how many points a
// faulty retune can take down.
fn Night.start_moves(edit self, due: [Step]) {
  claim starts_no_draining(old self, self)
  claim identical(@air.hotel, old @air.hotel)
  claim every id, was in old @air.states { was.is_working() or @air.states.get(id) == was }

  // **Still there.** A point isn't taken away while another's devices may be on their way to it.
  claim every point, phase in old @active {
    if phase is :nudging(_) | :draining(_, _) {
      every other: PointId {
        if is_refuge(old @air, point, other) { is_refuge(@air, point, other) }
      }
    }
  }

  receiving = @receiving_devices()
  for step in due {
    if @active.size >= @pace.at_once { return }
    if @is_resting(step.point) or receiving.has(step.point) { continue }
    if @air.reserve(step.point, step.to) { @active[step.point] = :unnudged(step.to) }
  }
}

fn Night.receiving_devices(self) -> Set<PointId> {
  claim every point, phase in @active {
    if phase is :nudging(_) | :draining(_, _) {
      every other: PointId {
        if is_refuge(@air, point, other) { result.has(other) }
      }
    }
  }

  var receiving = Set<PointId>()
  for point, phase in @active {
    if phase is :nudging(_) | :draining(_, _) { receiving.extend(refuges(@air, point)) }
  }

  receiving
}

fn Night.nudge_devices(edit self, edit round: Round) {
  claim starts_no_draining(old self, self)
  claim identical(@air, old @air)
  claim every request in round.requests {
    (old round.requests).has(request)
      or (request is :nudge(id, points) and not points.is_empty() and are_refuges(@air, id, points))
  }

  for point in @active.keys() {
    some(:unnudged(to)) = @active.get(point) else continue
    toward = refuges(@air, point)
    if toward.is_empty() { continue }

    @active[point] = :nudging(to)
    round.requests.push(:nudge(point, toward))
  }
}

// The working points that share a room with this one.
fn refuges(air: Airspace, point: PointId) -> List<PointId> {
  claim are_refuges(air, point, result)

  var found = Set<PointId>()
  for at, room in air.hotel.points[point].rooms {
    invariant every id: PointId {
      found.has(id)
        == (id != point and any done in air.hotel.points[point].rooms[..at] {
          air.hotel.rooms[done].points.has(id) and air.states[id].is_working()
        })
    }

    spec earlier = found
    for seen, other in air.hotel.rooms[room].points {
      invariant every id: PointId {
        found.has(id)
          == (earlier.has(id)
            or (id != point
              and air.hotel.rooms[room].points[..seen].has(id)
              and air.states[id].is_working()))
      }

      if other != point and air.states[other].is_working() { found.add(other) }
    }
  }

  found.keys()
}
