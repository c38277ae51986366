// Runs the real main on a simulated machine, against a fake controller. The tests that do so are in
// scenes/, with a file for each subject.
import server/scenarios { Behavior, PeerResponse, Peers, peer_address, set_peer_behavior }
import ./fake_controller { FakeController, site_json }

with scenarios, Peers = FakeController {}

pub fn with_site(contents: Str, scene: fn()) {
  settings: [Str] = ["CONTROLLER_URL={peer_address("controller")}", "CONTROLLER_TOKEN=placeholder"]
  scenarios.run(main, autostart: false, settings: settings, files: [("site.json", contents)], scene)
}

pub fn with_hotel(hotel: Site, scene: fn()) {
  Peers.install(hotel)
  with_site(site_json(hotel), scene)
}

// Returns the command for a window that opens now.
pub fn night_of(length: Duration) -> Text {
  end = Clock.now() + length
  Peers.set_window_end(end)
  Peers.set_direction(:forward)
  "run site.json --until {end} --state state"
}

pub fn roll_back_of(length: Duration) -> Text {
  command = night_of(length) + " --roll-back"
  Peers.set_direction(:back)
  command
}

pub type Route = points | nudge | retune | cancel

// Unless it's `optional`, the test fails if no call gets this response.
pub fn set_route(route: Route, response: PeerResponse, optional: Bool = false) {
  set_peer_behavior("controller", Behavior { path: "/{route.name}", response }, optional: optional)
}

// The lines of a log that name a point, without their times.
pub fn lines_naming(log: Str, name: Str) -> List<Text> {
  log.lines().filter(line => line.words().has(name)).map(line => line.words().list()[1..].join(" "))
}

pub type Tenths = Int where 0 <= it <= 300
