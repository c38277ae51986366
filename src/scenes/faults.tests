// Whatever fails, no rule is broken, the report is true and a later run finishes.
import server/scenarios { CommandResult, Peers, run_command, set_peer, wait }
import ../fake_controller { Condition, FakeController }
import ../main { night_of, roll_back_of, with_hotel }
import ../samples { hotel_of, mixed_hotel, random_hotel }
import ../spectrum_model
import ../wait_model { overlapped }
import ./truth { calls_so_far, check_report }

with scenarios, Peers = FakeController {}

test "whatever fails, no rule is broken, the report is true and the next night finishes" {
  set_time_limit(120s)

  // a and b swap, and c, which moves alongside them, gives up a channel that d wants.
  hotel = hotel_of([(1, 6), (6, 1), (2, 3), (4, 2)], [(0, 1), (2, 3)], [11], [[0, 1], [2, 3]])
  with_hotel(hotel, () => {
    check_report(hotel, simulate(() => run_command(night_of(3m))))
    expect run_command(night_of(1h)).exit_code == 0
    wait(1m)
    expect Peers.channels() == [6, 1, 3, 2] and Peers.retunes.size == 5
  })
}

pub type PointCount = Int where 2 <= it <= 7

type FewAtOnce = Int where 1 <= it <= 3
type OpenSeconds = Int where 2 <= it <= 40

// A hotel with enough spares, and a first night that may be too short for it.
data FirstNight {
  seed: u32,
  points: PointCount,
  at_once: FewAtOnce,
  open_seconds: OpenSeconds,
  allows_an_outage: Bool,
  ailing_point: u8,
  ailment: Condition,
}

// `run_first` runs the first night's command.
fn check_two_nights(first: FirstNight, run_first: fn(Str) -> CommandResult) {
  hotel = random_hotel(first.seed, first.points, 3, 2)
  with_hotel(hotel, () => {
    var options = " --at-once {first.at_once}"
    if first.allows_an_outage {
      Peers.allow_outage("r1")
      options.add(" --allow-outage r1")
    }

    ailing = Int(first.ailing_point) % first.points
    Peers.set_condition(ailing, first.ailment)
    check_report(hotel, run_first(night_of(1m + 1s * first.open_seconds) + options))

    Peers.set_condition(ailing, :healthy)
    second = run_command(night_of(1h) + options)
    check_report(hotel, second)
    expect second.exit_code == 0 and Peers.most_at_once <= first.at_once
  })
}

test "in any hotel, a flaky controller breaks no rule and leaves the report true" (
  first: FirstNight,
) {
  set_time_limit(120s)
  check_two_nights(first, command => {
    set_peer("controller", :flaky(15))
    run = run_command(command)
    set_peer("controller", :ok)
    run
  })
}

test "in any hotel, whatever fails, the report is true and the next night finishes" (
  first: FirstNight,
) {
  set_time_limit(120s)
  check_two_nights(first, command => simulate(() => run_command(command)))
}

test "with mixed radios, whatever fails, the report is true and the next night does as planned" (
  first: FirstNight,
) {
  set_time_limit(120s)
  hotel = mixed_hotel(first.seed, first.points)
  with_hotel(hotel, () => {
    planned = run_command("plan site.json")
    ailing = Int(first.ailing_point) % first.points
    Peers.set_condition(ailing, first.ailment)
    command = night_of(1m + 1s * first.open_seconds) + " --at-once {first.at_once}"
    check_report(hotel, simulate(() => run_command(command)))

    Peers.set_condition(ailing, :healthy)
    second = run_command(night_of(1h))
    check_report(hotel, second)
    expect second.stdout.contains("parked: 0\n")
    if planned.exit_code == 0 { expect second.exit_code == 0 }
  })
}

// Runs a night, and then a roll-back in which anything may fail. Either may be cut short. It
// returns the last run, which goes in either direction and meets no fault.
fn run_both_ways(first: FirstNight, back_seconds: OpenSeconds, ends_back: Bool) -> CommandResult {
  options = " --at-once {first.at_once}"
  night = run_command(night_of(1m + 1s * first.open_seconds) + options)
  check_report(Peers.hotel, night)

  ailing = Int(first.ailing_point) % first.points
  Peers.set_condition(ailing, first.ailment)
  (command, earlier_calls) = (roll_back_of(1m + 1s * back_seconds) + options, calls_so_far())
  back = simulate(() => run_command(command))
  check_report(Peers.hotel, back, earlier_calls)

  Peers.set_condition(ailing, :healthy)
  last = run_command(if ends_back { roll_back_of(1h) } else { night_of(1h) })
  check_report(Peers.hotel, last)
  last
}

test "whatever fails in a roll-back, its report is true and a run in either direction finishes" (
  first: FirstNight,
  back_seconds: OpenSeconds,
  ends_back: Bool,
) {
  set_time_limit(120s)
  with_hotel(random_hotel(first.seed, first.points, 3, 2), () => {
    expect run_both_ways(first, back_seconds, ends_back).exit_code == 0
  })
}

// These hotels have old channels that overlap or aren't supported.
test "with mixed radios, a roll-back breaks no rule, and leaves no point that's free to go back" (
  first: FirstNight,
  back_seconds: OpenSeconds,
) {
  set_time_limit(120s)
  hotel = mixed_hotel(first.seed, first.points)
  with_hotel(hotel, () => {
    last = run_both_ways(first, back_seconds, ends_back: true)
    for id, point in hotel.points {
      expect Peers.channels()[id] == point.old_channel
        or not spectrum_model.supports(point.radio, point.old_channel)
        or not overlapped(hotel, Peers.channels(), id, point.old_channel).is_empty()
        or last.stdout.contains("(wants {point.old_channel}, but it's giving way to ")
    }
  })
}
