// One signal closes the window early, and a second reports at once.
import server/scenarios {
  CommandResult, HostProcess, Peers, becomes_true, set_disk_fault, set_peer, start_command, wait,
}
import ../fake_controller { FakeController }
import ../main { Route, Tenths, night_of, set_route, with_hotel }
import ./hotels { swap }
import ./truth { check_report }

with scenarios, Peers = FakeController {}

test "a signal lets the moves in progress finish, and then reports" {
  with_hotel(swap(), () => {
    process = start_command(night_of(4h))
    expect becomes_true(10s, () => not Peers.retunes.is_empty())
    process.signal(each(:int, :term, :hup))
    expect process.wait_for_exit(10s) == 1 and Peers.retunes == ["a 11"]
    expect process.stdout().contains("parked: 1\n  a: channel 11")
  })
}

test "no retune is sent after a signal that comes during a survey" {
  with_hotel(swap(), () => {
    set_route(:points, :slow(5s))
    process = start_command(night_of(4h))
    expect becomes_true(20s, () => not Peers.nudges.is_empty())
    wait(2s)
    process.signal(:int)
    expect process.wait_for_exit(2m) == 1 and Peers.retunes == []
  })
}

type LagSeconds = Int where 0 <= it <= 3

// Starts a night in which surveys and saves take a while, and runs it for `tenths` of a second.
fn start_slow_night(survey_lag: LagSeconds, disk_lag: LagSeconds, tenths: Tenths) -> HostProcess {
  set_route(:points, :slow(1s * survey_lag))
  process = start_command(night_of(4h))
  expect becomes_true(10s, () => not Peers.nudges.is_empty())
  set_disk_fault(:slow(500ms * disk_lag))
  wait(100ms * tenths)
  process
}

test "whenever a signal comes, no retune is sent after it" (
  survey_lag: LagSeconds,
  disk_lag: LagSeconds,
  tenths: Tenths,
) {
  with_hotel(swap(), () => {
    process = start_slow_night(survey_lag, disk_lag, tenths)
    process.signal(:int)
    Peers.set_window_end(Clock.now() + 100ms)  // One that's already on its way may still arrive.
    expect process.wait_for_exit(2m) == if Peers.retunes.size == 3 { 0 } else { 1 }
  })
}

test "a second signal reports at once" {
  with_hotel(swap(), () => {
    Peers.set_condition(0, :dies_when_retuned)
    process = start_command(night_of(4h))
    expect becomes_true(10s, () => not Peers.retunes.is_empty())
    process.signal(:int)
    expect process.wait_for_exit(20s) is none
    process.signal(:int)
    expect process.wait_for_exit(1s) == 1
    expect process.stdout().contains("unconfirmed: 1\n  a: channel 1 or 11")
  })
}

test "a second signal reports at once while the controller hangs" {
  with_hotel(swap(), () => {
    process = start_command(night_of(4h))
    expect becomes_true(10s, () => not Peers.retunes.is_empty())
    set_peer("controller", :stall)
    for _ in 0..2 {
      wait(2s)
      process.signal(:int)
    }

    expect process.wait_for_exit(1s) == 1
    expect process.stdout().contains("unconfirmed: 1\n  a: channel 1 or 11")
  })
}

type WaitedRoute = Route where it is not :cancel

test "whatever the run is waiting for, a second signal gets a true report at once" (
  disk_lag: LagSeconds,
  tenths: Tenths,
  hanging: WaitedRoute,
  tenths_to_signal: Tenths,
) {
  with_hotel(swap(), () => {
    process = start_slow_night(0, disk_lag, tenths)
    set_route(hanging, :stall)
    for pause in [100ms * tenths_to_signal, 300ms] {
      if process.wait_for_exit(pause) is none { process.signal(:int) }
    }

    // A disk operation that has begun can't be canceled.
    exit_code = process.wait_for_exit(100ms + 500ms * disk_lag) else panic("it's still running")
    check_report(swap(), CommandResult { exit_code, stdout: process.stdout() })
  })
}
