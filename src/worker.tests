import client
import tasks
import web
import server/scenarios { Peers, peer_address, run_command }
import ./fake_controller { FakeController }
import ./samples { hotel_of }

with scenarios, Peers = FakeController {}

fn three_free_moves() -> Site { hotel_of([(1, 2), (1, 2), (1, 2)]) }

// Directs a night in which each request waits 50 s for a task, as it does when all are busy. It
// prints a line for each retune.
fn direct_with_full_queue() -> u8 {
  hotel = three_free_moves()
  api = Controller.new(web.from_env(url: "CONTROLLER_URL", bearer: "CONTROLLER_TOKEN"))
  var saved = Journal.open("state")
  with Http = client.new_pool(), Nudges = NudgeResults {}, Stop = StopFlag {} {
    air = first_survey(hotel, api, saved.leftovers(hotel))
    tonight = Night.new(air, Schedule.new(), Pace { at_once: 8, nudge_wait: 30s })
    var worker = Worker {
      api,
      night: tonight,
      window: Window.until(Clock.now() + 90s),
      journal: saved,
    }

    sockets.receive_signals([:int], signals => worker.direct(signals, request => {
      if request is :retune(retune) { Console.print("retune {retune.point}") }
      _ = tasks.sleep(50s)
    }))
  }

  0
}

test "a retune isn't sent if the window closed while it waited behind another" {
  Peers.install(three_free_moves())
  settings: [Str] = ["CONTROLLER_URL={peer_address("controller")}", "CONTROLLER_TOKEN=placeholder"]
  scenarios.run(
    () => direct_with_full_queue() catch _ { 1 },
    autostart: false,
    settings: settings,
    () => {
      run = run_command("--state state")
      expect run.exit_code == 0 and run.stdout == "retune 0\n"
    },
  )
}
