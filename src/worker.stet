// Runs a night against the controller. One task surveys the points and makes every decision, and
// each request is sent by a task of its own, so a slow one holds up no other move.
import backoff
import queue
import sockets { SignalQueue }
import system
import tasks
import ./airspace { Airspace, Listing, PointState }
import ./controller { Controller }
import ./journal { Journal, Leftovers }
import ./night { Night, NudgeResult, Pace, Request }
import ./report { Cutoff, Report }
import ./schedule { Schedule }
import ./site { PointId, Site }
import ./window { Window }

const survey_interval: Duration = 1s
const max_survey_age: Duration = 15s  // a retune that rests on an older survey isn't sent
const cancels_at_once = 500           // before the night starts, to stay within 1,024 open files

pub data Trouble { message: Text }

// `trouble` says why the run stopped early, if it had to.
pub data Ending { report: Report, trouble: Text? }

// Carries the results of nudges back to the task that decides.
shared port Nudges = NudgeResults { add, collect }

type NudgeResults { results: List<NudgeResult> = [] }

fn NudgeResults.add(edit self, result: NudgeResult) { @results.push(result) }

fn NudgeResults.collect(edit self) -> List<NudgeResult> { replace(edit @results, []) }

// Says whether a signal has come, whichever task read it.
shared port Stop = StopFlag { request, is_requested }

type StopFlag { is_set: Bool = false }

fn StopFlag.request(edit self) { @is_set = true }

fn StopFlag.is_requested(self) -> Bool { @is_set }

type Worker {
  api: Controller,
  night: Night,
  window: Window,
  journal: Journal,
  trouble: Text? = none,
  last_survey_failed: Bool = false,
  had_bad_entry: Set<PointId> = Set(),  // in the last survey
}

pub fn run(
  hotel: Site,
  api: Controller,
  pace: Pace,
  window: Window,
  take journal: Journal,
  leftovers: Leftovers,
) -> Ending {
  air = survey_or_cancel(hotel, api, leftovers)
  tonight = Night.new(air, Schedule.new(leftovers.script), pace)
  var worker = Worker { api, night: tonight, window, journal }
  with Nudges = NudgeResults {}, Stop = StopFlag {} {
    until_second_signal(signals => {
      queue.Queue<Request>.new(64).feed_workers(
        produce: start => worker.direct(signals, request => { _ = start(request) }),
        work: request => send(hotel, api, request),
      ) catch e {
        if not tasks.is_canceled() { panic("a request's task stopped: {e}") }
      }
    })

    cutoff: Cutoff = if worker.last_survey_failed { :survey_failed } else { :window_closed }
    Ending { report: worker.night.finish(Nudges.collect(), cutoff), trouble: worker.trouble }
  }
}

// The first signal requests a stop, and the second cancels `work`.
fn until_second_signal(work: fn(SignalQueue)) {
  sockets.receive_signals([:int, :term, :hup], signals => {
    tasks.cancel_when(
      () => work(signals),
      () => {
        while signals.next() is not none and not Stop.is_requested() { request_stop() }
      },
    )
  })
}

fn request_stop() {
  Stop.request()
  log("stopping once the moves in progress are confirmed, or at another signal")
}

// An earlier run's retunes may still be on their way, so they're canceled while the first survey
// keeps the night from starting, and before the run gives up.
fn survey_or_cancel(hotel: Site, api: Controller, leftovers: Leftovers) -> Airspace {
  tasks.cancel_when(
    () => first_survey(hotel, api, leftovers),
    () => {
      while tasks.sleep(night.cancel_after) is :woke { cancel_leftovers(hotel, api, leftovers) }
    },
  ) catch trouble {
    cancel_leftovers(hotel, api, leftovers)
    fail trouble
  }
}

fn cancel_leftovers(hotel: Site, api: Controller, leftovers: Leftovers) {
  _ = tasks.map(leftovers.moves.entry_list(), max_tasks: cancels_at_once, entry => {
    send_cancel(hotel, api, entry.key, entry.value.revision)
  })
}

// No move is safe while any point's channel is unknown.
fn first_survey(hotel: Site, api: Controller, leftovers: Leftovers) -> Airspace {
  // A move from an earlier run starts out unconfirmed, whatever the survey says.
  claim if succeeds {
    identical(result.hotel, hotel) and every id, move in leftovers.moves {
      result.states.get(id) is some(state) and state.stage == :unconfirmed(move)
    }
  }

  survey = backoff.retry_any_failure(() => api.survey(hotel), first_delay: 2s) catch e {
    fail Trouble { message: "can't survey the points: {e.operator_message()}" }
  }

  var states = List<PointState>()
  for id, point in hotel.points {
    match survey[id] {
      :sound(reading) => states.push(PointState { reading })
      :bad(problem, _) => fail Trouble { message: describe_bad_entry(point.name, problem) }
      :unlisted => fail Trouble { message: "the controller doesn't list {point.name}" }
    }
  }

  for id, move in leftovers.moves { states[id].stage = :unconfirmed(move) }
  Airspace.new(hotel, states)
}

fn describe_bad_entry(name: Str, problem: Str) -> Text {
  "the controller's entry for {name} is bad: {problem}"
}

fn Worker.direct(edit self, signals: SignalQueue, start: fn(Request)) {
  // **Saved first.** A retune is only handed over once the journal has its move.
  claim before hand_over(request, _) {
    if request is :retune(retune) {
      last Journal.record(_, air, _) returned _ and night.is_unconfirmed(air, retune)
    }
  }

  started = Clock.monotonic()
  loop {
    asked_at = Clock.monotonic()
    latest = @survey()
    is_open = @allows_moves(signals)
    now = Clock.monotonic() - started
    match latest {
      some(survey) => {
        round = @night.advance(survey, Nudges.collect(), now, is_open)
        for line in round.news { log(line) }

        // A retune that's held back is canceled later, like one that was lost.
        is_recorded = @record()
        for request in round.requests {
          if is_recorded or request is not :retune(_) {
            @dispatch(request, asked_at, signals, start)
          }
        }

        if @night.is_over(is_open) { return }
      }
      none if tasks.is_canceled() => return
      none => {
        round = @night.advance_without_survey(now)
        for line in round.news { log(line) }
        for cancel in round.requests { @dispatch(cancel, asked_at, signals, start) }
      }
    }

    if @window.has_closed() or tasks.sleep(survey_interval) is not :woke { return }
  }
}

// A signal closes the window, even if the task that waits for it hasn't woken yet.
fn Worker.allows_moves(edit self, signals: SignalQueue) -> Bool {
  if not Stop.is_requested() {
    if signals.next(wait: 0s) is none { return @window.allows_moves() }
    request_stop()
  }

  @window.close_early()
  false
}

// The disk, the log or the wait for an earlier request's task may have stalled, so the time is
// checked last, and for each retune.
fn Worker.dispatch(
  edit self,
  request: Request,
  asked_at: MonotonicTime,
  signals: SignalQueue,
  start: fn(Request),
) {
  // **Not too late.** For each retune, the window is asked anew, and no signal is waiting.
  claim before hand_over(handed, _) {
    if handed is :retune(_) {
      last Window.allows_moves returned true and last SignalQueue.next returned none
    }
  }

  if request is :retune(_) {
    if not @allows_moves(signals) or Clock.monotonic() - asked_at > max_survey_age { return }
  }

  hand_over(request, start)
}

// A claim can't name a callback, so this names its calls.
fn hand_over(request: Request, start: fn(Request)) { start(request) }

// Returns whether the journal has every unconfirmed move. If it can't be saved, the night ends.
fn Worker.record(edit self) -> Bool {
  @journal.record(@night.air, @night.schedule.script()) catch e {
    if tasks.is_canceled() { return false }
    @trouble = "stopped early, since the journal couldn't be saved: {e}"
    @window.close_early()
    return false
  }

  true
}

// Notes whether the survey failed, for two uses: the log has only the start and the end of an
// outage, and the report blames one that lasts until the run ends. A canceled survey doesn't count.
fn Worker.survey(edit self) -> List<Listing>? {
  survey = @api.survey(@night.air.hotel) catch e {
    if tasks.is_canceled() { return none }
    if not @last_survey_failed { log("waiting for the controller: {e.operator_message()}") }
    @last_survey_failed = true
    return none
  }

  if @last_survey_failed { log("the controller is back") }
  @last_survey_failed = false
  @log_newly_bad_entries(survey)
  survey
}

fn Worker.log_newly_bad_entries(edit self, survey: [Listing]) {
  already_logged = replace(edit @had_bad_entry, Set())
  for point, listing in survey {
    :bad(problem, _) = listing else continue
    @had_bad_entry.add(point)
    if not already_logged.has(point) {
      log(describe_bad_entry(@night.air.hotel.points[point].name, problem))
    }
  }
}

// A retune or a cancel that fails may still take effect, so its failure is only logged.
fn send(hotel: Site, api: Controller, request: Request) {
  // A nudge only counts as accepted if the call for that point succeeded.
  claim before Nudges.add(nudge) {
    if nudge.is_accepted { Controller.nudge(point: nudge.point) returned _ }
  }

  // A signal may have come while a retune waited for its task.
  claim before Controller.retune(_, _, _) { last Stop.is_requested returned false }

  match request {
    :nudge(point, toward) => {
      api.nudge(hotel, point, toward) catch e {
        log("nudging {hotel.points[point].name}: {e.operator_message()}")
        return Nudges.add(NudgeResult { point, is_accepted: false })
      }

      Nudges.add(NudgeResult { point, is_accepted: true })
    }
    :retune(_) if Stop.is_requested() => {}
    :retune(retune) => api.retune(hotel, retune) catch e {
      log("retuning {hotel.points[retune.point].name}: {e.operator_message()}")
    }
    :cancel(point, revision) => send_cancel(hotel, api, point, revision)
  }
}

fn send_cancel(hotel: Site, api: Controller, point: PointId, revision: Int) {
  api.cancel(hotel, point, revision) catch e {
    log("canceling for {hotel.points[point].name}: {e.operator_message()}")
  }
}

fn log(message: Str) { Log.line("{Clock.now()} {system.unquoted_line(message)}") }
