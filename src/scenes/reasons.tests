// The reasons that the report gives for failing moves and failing surveys.
import server/scenarios { Peers, checkpoint, run_command, start_command, wait }
import ../fake_controller { FakeController }
import ../main { Route, night_of, set_route, with_hotel }
import ../samples { hotel_of }
import ./hotels { one_move }

with scenarios, Peers = FakeController {}

test "a point that refuses its retune is reported, and the others go on" {
  with_hotel(hotel_of([(1, 2), (3, 4)]), () => {
    Peers.set_condition(0, :refuses)
    run = run_command(night_of(3m))
    expect run.stdout.contains("a: channel 1 (wants 2, but its moves keep failing)")
    expect run.stderr.contains("retuning a: ") and Peers.channels() == [1, 4]
  })
}

test "a point whose retunes were all refused keeps failing, even if it's being tried again" {
  with_hotel(one_move(), () => {
    Peers.set_condition(0, :keeps_devices)
    set_route(:retune, :status(400))
    run = run_command(night_of(each(240s, 270s, 300s)))
    expect run.exit_code == 1
    expect run.stdout.contains("a: channel 36 (wants 40, but its moves keep failing)")
  })
}

test "the report says when the controller couldn't be surveyed" {
  with_hotel(one_move(), () => {
    Peers.set_condition(0, :keeps_devices)
    since = checkpoint()
    process = start_command(night_of(3m))
    wait(5s)
    set_route(:points, :status(503))
    expect process.wait_for_exit(4m) == 1 and since.outgoing_calls("POST /retune").is_empty()
    expect process.stdout()
      .contains("a: channel 36 (wants 40, but the controller couldn't be surveyed)")
  })
}

type TryFault = nudge_refused | nudge_hangs | retune_refused | retune_hangs
type Seconds = Int where 2 <= it <= 300

// Runs a night in which each of b's tries fails, and checks the reasons against the calls that
// were made. a waits for b, and c waits for a.
fn check_reasons(fault: TryFault, open_seconds: Seconds, surveys_fail_at: Seconds?) {
  hotel = hotel_of([(36, 40), (40, 48), (44, 36)], [(0, 1), (0, 2)], rooms: [[0, 1]])
  with_hotel(hotel, () => {
    Peers.set_condition(1, :keeps_devices)
    route: Route = if fault is :nudge_refused | :nudge_hangs { :nudge } else { :retune }
    set_route(
      route,
      if fault is :nudge_hangs | :retune_hangs { :stall } else { :status(400) },
      optional: true,
    )
    since = checkpoint()
    process = start_command(night_of(1m + 1s * open_seconds))
    var cutoff: Str = "the window closed"
    if surveys_fail_at is some(seconds) and process.wait_for_exit(1s * seconds + 500ms) is none {
      failing_since = checkpoint()
      set_route(:points, :status(503), optional: true)
      _ = process.wait_for_exit(10m)
      if not failing_since.outgoing_calls("GET /points").is_empty() {
        cutoff = "the controller couldn't be surveyed"
      }
    }

    expect process.wait_for_exit(10m) == 1
    if process.stdout().contains("unconfirmed: 1\n  b: channel 40 or 48 (wants 48)\n") {
      expect route is :retune and not process.stdout().contains("the window closed")
      return
    }

    has_failed_thrice = since.outgoing_calls("POST /{route.name}").size >= 3
    [a, b, c]: [Str; 3] = if has_failed_thrice {
      ["b is in the way", "its moves keep failing", "a is in the way"]
    } else {
      [cutoff; 3]
    }

    expect process.stdout() == """
      completed: 0
      parked: 0
      unmoved: 3
        a: channel 36 (wants 40, but {a})
        b: channel 40 (wants 48, but {b})
        c: channel 44 (wants 36, but {c})
      unconfirmed: 0

      """
  })
}

test "the reasons go by the tries that failed and the last survey, whenever the window ends" (
  fault: TryFault,
  open_seconds: Seconds,
  surveys_fail_at: Seconds?,
) {
  set_time_limit(120s)
  check_reasons(fault, open_seconds, surveys_fail_at)
}

// The third nudge hangs from about 52 s to 62 s.
test "a nudge that fails counts, even after the window has closed or surveys have stopped" {
  (open_seconds, surveys_fail_at) = each((56, 300), (300, 56))
  check_reasons(:nudge_hangs, open_seconds, Seconds(surveys_fail_at))
}
