// shuffle plan SITE [--roll-back]
// shuffle run SITE --until TIME --state FOLDER [--roll-back]
//
// Moves a hotel's wireless access points to a new channel plan. CONTROLLER_URL says where their
// controller is, and CONTROLLER_TOKEN is its token.
import cli
import client
import io
import system
import time
import web
import ./controller { Controller }
import ./forecast { Forecast }
import ./journal { Journal }
import ./night { AtOnce, Pace }
import ./report { Report }
import ./site { Site }
import ./site_file
import ./window { Window }
import ./worker

// Moves a hotel's wireless access points to a new channel plan.
data Options {
  allowed_outages: List<Text>,  // let this room lose all its points during a move
  roll_back: Bool,              // send every point back to its channel in old_plan
  command: Command,
}

type Command =
  | plan(site: cli.File)      // show the moves and how they'd end, and change nothing
  | run(site: cli.File, Run)  // make the moves, through the controller at CONTROLLER_URL

data Run {
  until: time.Timestamp,       // when the window closes, such as 2027-01-08T05:00:00+01:00
  state: cli.File,             // where the journal is kept, which has to be the same every night
  at_once: AtOnce = 8,         // how many points may be moving at once
  nudge_wait: Duration = 30s,  // how long nudged devices get to leave
}

Options is cli.Cli {
  allowed_outages as "--allow-outage ROOM", command as "COMMAND"
}

// The ways that a command can fail. Each one holds the message for the user.
type Failure = cannot_start(Text) | broke_down(Text)

fn read_site(file: cli.File, options: Options) -> Site {
  contents = io.read(file.path()) catch e { fail Failure.cannot_start("{e}") }
  var hotel = site_file.parse(contents, options.allowed_outages) catch e {
    fail Failure.cannot_start("{file.text()}: {e.message}")
  }

  hotel.direction = if options.roll_back { :back } else { :forward }
  hotel
}

fn print(text: Str) {
  io.write_stdout(text) catch e { fail Failure.broke_down("the report was lost: {e}") }
}

fn show_plan(hotel: Site) -> Report {
  expected = Forecast.new(hotel)
  print(expected.moves + expected.report.render())
  expected.report
}

fn run_night(hotel: Site, options: Run) -> Report {
  api = web.from_env(url: "CONTROLLER_URL", bearer: "CONTROLLER_TOKEN") catch e {
    fail Failure.cannot_start("{e}")
  }

  var saved = Journal.open(options.state.path()) catch e { fail Failure.cannot_start(e.message) }
  leftovers = saved.leftovers(hotel) catch e { fail Failure.cannot_start(e.message) }
  pace = Pace { at_once: options.at_once, nudge_wait: options.nudge_wait }
  tonight = Window.until(options.until.moment())
  ending = with Http = client.new_pool(quiet: true) {
    worker.run(hotel, Controller.new(api), pace, tonight, saved, leftovers) catch e {
      fail Failure.broke_down(e.message)
    }
  }

  print(ending.report.render())
  if ending.trouble is some(message) { fail Failure.broke_down(message) }
  ending.report
}

fn carry_out(options: Options) -> Report {
  // **One run only.** The points are sent back just if this run has `--roll-back`.
  claim before show_plan(hotel) { (hotel.direction is :back) == options.roll_back }
  claim before run_night(hotel, _) { (hotel.direction is :back) == options.roll_back }

  // The exit code comes from the report that was shown.
  claim if succeeds { last Report.render(shown) returned _ and shown == result }

  match options.command {
    :plan(file) => show_plan(read_site(file, options))
    :run(file, run) => run_night(read_site(file, options), run)
  }
}

fn report_error(exit_code: u8, message: Str) -> u8 {
  io.report(exit_code, "shuffle: {system.unquoted_line(message)}")
}

fn main() -> u8 {
  // **An honest exit code.** A command exits with 0 just if its report has every point completed.
  claim every carry_out(_) returned report {
    result == if (every entry in report.entries { entry.outcome is :completed }) { 0 } else { 1 }
  }

  claim if carry_out failed _ { result == 2 or result == 3 }
  claim cli.read failed _ or carry_out called

  options = cli.read<Options>("shuffle") catch e { return cli.report(e) }
  outcome = carry_out(options) catch failure {
    return match failure {
      :cannot_start(message) => report_error(2, message)
      :broke_down(message) => report_error(3, message)
    }
  }

  if outcome.is_complete() { 0 } else { 1 }
}
