// Checks a run's report against where the fake controller's points really are.
import server/scenarios { CommandResult, Peers, wait }
import ../fake_controller { FakeController }
import ../site { PointId, Site }
import ../wait_model { target_of }

with scenarios, Peers = FakeController {}

// Checks a line such as "  a: channel 1 or 2 (wants 2)" against where its point really is, and
// returns that point.
fn check_line(hotel: Site, heading: Str, line: Str) -> PointId {
  [label, "channel", ..] = line.words().list() else panic("not a point's line: {line}")
  id = hotel.points.find_where(point => "{point.name}:" == label) else panic("no {label}")
  shown = line.cut('(').0.words().filter_map(word => word.to_int())
  (point, real) = (hotel.points[id], Peers.points[id])
  if heading == "unconfirmed" {
    expect shown.size == 2 and shown[0] != shown[1] and shown.has(real.channel)
    expect shown[1] == (real.retune?.0 else shown[1])
    return id
  }

  expect real.retune is none and shown == [Int(real.channel)]
  expect (heading == "completed") == (real.channel == target_of(hotel, id))
  expect (heading == "parked") == not [point.old_channel, point.new_channel].has(real.channel)
  id
}

pub fn calls_so_far() -> Int { Peers.nudges.size + Peers.retunes.size }

// Checks a run's whole report and its exit code, once all that it sent has taken effect.
// `earlier_calls` counts the nudges and retunes of the runs before it.
pub fn check_report(hotel: Site, run: CommandResult, earlier_calls: Int = 0) {
  // A point that's called completed has to be there already, and not just on its way.
  for id, point in hotel.points {
    if run.stdout.contains("{point.name}: channel {target_of(hotel, id)}\n") {
      expect Peers.channels()[id] == target_of(hotel, id)
    }
  }

  wait(1m)
  Peers.finish_retunes(Clock.now())
  if run.stderr.contains("the report was lost") {
    expect run.exit_code == 3
    return
  }

  if run.stdout.is_empty() {
    // It was killed, or else it failed or got SIGTERM before the night began.
    expect run.exit_code == 137
      or (run.exit_code is 2 | 3 | 143 and calls_so_far() == earlier_calls)
    return
  }

  lines = run.stdout.lines()
  var listed = List<PointId>(), at = 0
  for heading in ["completed", "parked", "unmoved", "unconfirmed"] {
    count = lines[at].strip_prefix("{heading}: ")?.to_int() else panic("no {heading} heading")
    for line in lines[at + 1..at + 1 + count] { listed.push(check_line(hotel, heading, line)) }
    at += 1 + count
  }

  expect at == lines.size
    and listed.sorted() == List.filled_by(hotel.points.size, id => PointId(id))
  is_complete = lines[0] == "completed: {hotel.points.size}"
  broke_down = run.stderr.contains("the journal couldn't be saved")
  expect run.exit_code == if broke_down { 3 } else if is_complete { 0 } else { 1 }
}
