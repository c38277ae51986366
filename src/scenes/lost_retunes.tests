// A retune that's still on its way is canceled, so that it can't land later.
import server/scenarios {
  Behavior, HostProcess, Peers, becomes_true, checkpoint, power_loss, run_command,
  set_peer_behavior, start_command, wait, write_file,
}
import ../fake_controller { FakeController, site_json }
import ../main { Tenths, night_of, roll_back_of, set_route, with_hotel }
import ../samples { hotel_of }
import ./hotels { both_completed, chain, one_move, swap }

with scenarios, Peers = FakeController {}

test "a lost retune is canceled while surveys fail, so it can't land after the window" {
  with_hotel(one_move(), () => {
    set_route(:retune, :slow(200s))
    since = checkpoint()
    process = start_command(night_of(3m))
    expect becomes_true(10s, () => process.stderr().contains("moving a"))
    set_route(:points, each(:status(503), :slow(12s)))
    expect process.wait_for_exit(4m) == 1
    expect process.stdout().contains("unconfirmed: 1\n  a: channel 36 or 40 (wants 40)\n")

    [retune] = since.outgoing_calls("POST /retune") else panic("not just one retune")
    [cancel, ..] = since.outgoing_calls("POST /cancel") else panic("no cancel")
    expect cancel.body == `{"point":"a","revision":0}` and 10_000 <= cancel.at - retune.at <= 25_000
    wait(1m)
    expect Peers.retunes.is_empty()
  })
}

test "a retune that was accepted just before surveys failed is none the worse for its cancels" {
  with_hotel(one_move(), () => {
    since = checkpoint()
    process = start_command(night_of(3m))
    expect becomes_true(10s, () => process.stderr().contains("moving a"))
    set_route(:points, :status(503))
    wait(40s)
    set_route(:points, :ok)
    expect process.wait_for_exit(5s) == 0 and process.stdout() == both_completed(40, 44)
    expect not since.outgoing_calls("POST /cancel").is_empty() and Peers.points[0].revision == 1
    expect since.outgoing_calls("POST /retune").size == 1
  })
}

type SurveyFault = refused | hangs | dropped | slow | trickles | not_json | lists_nobody

fn set_survey_fault(fault: SurveyFault?) {
  sound = Behavior { path: "/points" }
  behavior = match fault {
    some(:refused) => Behavior { ..sound, response: :status(503) }
    some(:hangs) => Behavior { ..sound, response: :stall }
    some(:dropped) => Behavior { ..sound, response: :drop }
    some(:slow) => Behavior { ..sound, response: :slow(8s) }
    some(:trickles) => Behavior { ..sound, send_duration: 1m }
    some(:not_json) => Behavior { ..sound, body: "busy" }
    some(:lists_nobody) => Behavior { ..sound, body: `{"points": {}}` }
    none => sound
  }

  set_peer_behavior("controller", behavior, optional: true)
}

fn start_and_lose_a_retune() -> HostProcess {
  set_route(:retune, :stall)
  process = start_command(night_of(3m))
  expect becomes_true(10s, () => process.stderr().contains("moving a"))
  process
}

test "whatever surveys do, a lost retune is canceled every 10 to 25 s until the run ends" (
  spells: [(SurveyFault?, Tenths); 4],
) {
  with_hotel(one_move(), () => {
    since = checkpoint()
    set_route(:cancel, :stall)
    process = start_and_lose_a_retune()
    for (fault, tenths) in spells {
      set_survey_fault(fault)
      wait(100ms * tenths)
    }

    expect process.wait_for_exit(4m) == 1
    expect process.stdout().contains("unconfirmed: 1\n  a: channel 36 or 40 (wants 40)\n")
    calls = since.outgoing_calls("POST /retune") + since.outgoing_calls("POST /cancel")
    for at in 1..calls.size {
      expect calls[at].body == `{"point":"a","revision":0}`

      // A retune is canceled at once if its point drops off the list, since it's then unsafe.
      may_be_early = at == 1 and spells.any(((fault, _)) => fault == :lists_nobody)
      gap = Duration.from_ms(calls[at].at - calls[at - 1].at)
      expect (gap >= 10s or may_be_early) and gap <= 25s
    }

    expect calls[calls.size - 1].at - calls[0].at >= (3m - 25s).ms()
  })
}

test "a slow retune doesn't darken a room whose other point fails meanwhile" {
  with_hotel(swap(), () => {
    set_route(:retune, :slow(8s))
    process = start_command(night_of(2m))
    expect becomes_true(10s, () => process.stderr().contains("parking a"))
    Peers.set_condition(1, :down)
    expect process.wait_for_exit(3m) == 1 and Peers.retunes.is_empty()
  })
}

test "a retune that's on its way is canceled if a neighbor's bad entry names its channel" {
  with_hotel(chain(), () => {
    set_route(:retune, :slow(8s))
    process = start_command(night_of(3m))
    expect becomes_true(10s, () => process.stderr().contains("moving b"))
    Peers.garble(2, `{"channel": 48}`)
    expect process.wait_for_exit(3m) == 1 and Peers.retunes.is_empty()
  })
}

test "whatever surveys do, an earlier run's lost retune is canceled, even by one that can't start" {
  with_hotel(one_move(), () => {
    _killed = start_and_lose_a_retune()
    wait(1s)
    power_loss()

    set_route(:retune, :ok, optional: true)
    fault = each(SurveyFault.all)
    set_survey_fault(fault)
    process = start_command(night_of(3m))
    expect becomes_true(25s, () => Peers.points[0].revision == 1) and Peers.retunes.is_empty()
    expect process.wait_for_exit(4m) == if fault is :slow { 0 } else { 3 }
  })
}

// The call to retune a fails, but will take effect 20 s later. The power is cut in between.
fn cut_power_during_late_retune() {
  set_route(:retune, :late(20s))
  process = start_command(night_of(1h))
  expect becomes_true(10s, () => process.stderr().contains("retuning a: "))
  power_loss()
}

test "a window that has closed still cancels a retune that's on its way" {
  with_hotel(hotel_of([(1, 2)]), () => {
    cut_power_during_late_retune()
    expect run_command(night_of(-1h)).exit_code == 1
    wait(1m)
    expect Peers.retunes.is_empty() and Peers.points[0].revision == 1
  })
}

test "a retune that's still on its way after a power cut holds its channel, even in a new plan" {
  with_hotel(hotel_of([(1, 2), (3, 3)], [(0, 1)]), () => {
    cut_power_during_late_retune()

    // Now b is to have the channel that a was sent to.
    replanned = hotel_of([(1, 1), (3, 2)], [(0, 1)])
    Peers.set_plan(replanned)
    write_file("site.json", site_json(replanned))
    set_route(:retune, :ok)
    expect run_command(night_of(1h)).exit_code == 0
    wait(1m)
    expect Peers.retunes == ["b 2"]
  })
}

test "a roll-back cancels a retune that's on its way before it calls that point completed" {
  with_hotel(hotel_of([(1, 2)]), () => {
    cut_power_during_late_retune()
    expect run_command(roll_back_of(3m)).exit_code == 0
    wait(1m)
    expect Peers.retunes.is_empty() and Peers.points[0].revision == 1
  })
}
