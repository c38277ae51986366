// No retune is sent once the window has closed, or on a survey that has grown old.
import server/scenarios {
  Peers, becomes_true, move_clock, run_command, set_disk_fault, start_command, wait,
}
import ../fake_controller { FakeController }
import ../main { night_of, with_hotel }
import ./hotels { swap }

with scenarios, Peers = FakeController {}

test "a window that closes partway leaves a point parked, and the next night finishes" {
  with_hotel(swap(), () => {
    run = run_command(night_of(65s))
    expect run.exit_code == 1 and run.stdout == """
      completed: 0
      parked: 1
        a: channel 11 (wants 6, but the window closed)
      unmoved: 1
        b: channel 6 (wants 1, but the window closed)
      unconfirmed: 0

      """
    expect run_command(night_of(1h)).exit_code == 0 and Peers.retunes == ["a 11", "b 1", "a 6"]
  })
}

test "nothing is moved in a window that has closed" {
  with_hotel(swap(), () => {
    run = run_command(night_of(-1h))
    expect run.exit_code == 1 and run.stdout.contains("unmoved: 2") and Peers.retunes.is_empty()
  })
}

test "setting the clock back doesn't stretch the window" {
  with_hotel(swap(), () => {
    Peers.set_condition(1, :down)
    process = start_command(night_of(2m))
    wait(10s)
    move_clock(-1h)
    expect process.wait_for_exit(2m) == 1
  })
}

test "no retune is sent after the disk has stalled, since the survey is then out of date" {
  with_hotel(swap(), () => {
    process = start_command(night_of(5m))
    wait(500ms)
    set_disk_fault(:slow(20s))
    wait(5s)
    Peers.set_condition(1, :down)
    expect process.wait_for_exit(1h) == 1 and Peers.retunes.is_empty()
  })
}

test "no retune is sent after a short stall that reaches the window's last minute" {
  with_hotel(swap(), () => {
    is_near_end = each(false, true)
    process = start_command(night_of(if is_near_end { 63s } else { 1h }))
    wait(500ms)
    set_disk_fault(:slow(3s))
    expect process.wait_for_exit(1h) == if is_near_end { 1 } else { 0 }
    expect process.stderr().contains("parking a") and Peers.retunes.is_empty() == is_near_end
  })
}

test "no retune is sent if the date jumps past the window while the journal is being saved" {
  with_hotel(swap(), () => {
    process = start_command(night_of(1h))
    wait(500ms)
    set_disk_fault(:slow(3s))
    expect becomes_true(2s, () => process.stderr().contains("parking a"))
    move_clock(2h)
    expect process.wait_for_exit(1m) == 1 and Peers.retunes.is_empty()
  })
}
