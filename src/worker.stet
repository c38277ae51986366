// Runs a night against the controller. One task surveys the points and makes every decision, and
// each request is sent by a task of its own, so a slow one holds up no other move.
import backoff
import queue
import system
import tasks
import ./airspace { Airspace, Radio, Reading }
import ./controller { Controller }
import ./night { Night, NudgeResult, Pace, Request }
import ./report { Report }
import ./schedule { Schedule }
import ./site { Site }
import ./window { Window }

const survey_interval: Duration = 1s

pub data Trouble { message: Text }

// Carries the results of nudges back to the task that decides.
shared port Nudges = NudgeResults { add, collect }

type NudgeResults { results: List<NudgeResult> = [] }

fn NudgeResults.add(edit self, result: NudgeResult) { @results.push(result) }

fn NudgeResults.collect(edit self) -> List<NudgeResult> { replace(edit @results, []) }

pub fn run(hotel: Site, api: Controller, pace: Pace, edit window: Window) -> Report {
  var state = Night.new(first_survey(hotel, api), Schedule.new(), pace)
  with Nudges = NudgeResults {} {
    queue.Queue<Request>.new(64).feed_workers(
      produce: start => direct(edit state, api, edit window, request => { _ = start(request) }),
      work: request => send(hotel, api, request),
    ) catch e {
      panic("a request's task stopped: {e}")
    }
  }

  state.report()
}

// No move is safe while any point's channel is unknown.
fn first_survey(hotel: Site, api: Controller) -> Airspace {
  survey = backoff.retry_any_failure(() => api.survey(hotel), first_delay: 2s) catch e {
    fail Trouble { message: "can't survey the points: {e.operator_message()}" }
  }

  var radios = List<Radio>()
  for id, point in hotel.points {
    reading = survey[id] else fail Trouble { message: "the controller doesn't list {point.name}" }
    radios.push(Radio { reading })
  }

  Airspace.new(hotel, radios)
}

fn direct(edit state: Night, api: Controller, edit window: Window, start: fn(Request)) {
  started = Clock.monotonic()
  var was_reachable = true
  loop {
    if survey_or_log(state.air.hotel, api, edit was_reachable) is some(survey) {
      is_open = window.allows_moves()
      round = state.advance(survey, Nudges.collect(), Clock.monotonic() - started, is_open)
      for request in round.requests { start(request) }
      for line in round.news { log(line) }
      if state.is_over(is_open) { return }
    }

    if window.has_closed() or tasks.sleep(survey_interval) is not :woke { return }
  }
}

// Logs only the start and the end of an outage.
fn survey_or_log(hotel: Site, api: Controller, edit was_reachable: Bool) -> List<Reading?>? {
  survey = api.survey(hotel) catch e {
    if was_reachable { log("waiting for the controller: {e.operator_message()}") }
    was_reachable = false
    return none
  }

  if not was_reachable { log("the controller is back") }
  was_reachable = true
  survey
}

// A retune or a cancel that fails may still take effect, so its failure is only logged.
fn send(hotel: Site, api: Controller, request: Request) {
  match request {
    :nudge(point, toward) => {
      api.nudge(hotel, point, toward) catch e {
        log("nudging {hotel.points[point].name}: {e.operator_message()}")
        return Nudges.add(NudgeResult { point, is_accepted: false })
      }

      Nudges.add(NudgeResult { point, is_accepted: true })
    }
    :retune(retune) => api.retune(hotel, retune) catch e {
      log("retuning {hotel.points[retune.point].name}: {e.operator_message()}")
    }
    :cancel(point, revision) => api.cancel(hotel, point, revision) catch e {
      log("canceling for {hotel.points[point].name}: {e.operator_message()}")
    }
  }
}

fn log(message: Str) { Log.line("{Clock.now()} {system.unquoted_line(message)}") }
