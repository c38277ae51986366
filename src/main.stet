// shuffle plan SITE
//
// Moves a hotel's wireless access points to a new channel plan.
import cli
import io
import system
import ./forecast { Forecast }
import ./report { Report }
import ./site { Site }
import ./site_file

// Moves a hotel's wireless access points to a new channel plan.
data Options {
  allowed_outages: List<Text>,  // let this room lose all its points during a move (repeatable)
  command: Command,
}

type Command =
  | plan(site: cli.File)  // show the moves and how they'd end, and change nothing

Options is cli.Cli {
  allowed_outages as "--allow-outage ROOM", command as "COMMAND"
}

// The ways that a command can fail. Each one holds the message for the user.
type Failure = cannot_start(Text) | broke_down(Text)

fn read_site(file: cli.File, allowed_outages: [Text]) -> Site {
  contents = io.read(file.path()) catch e { fail Failure.cannot_start("{e}") }
  site_file.parse(contents, allowed_outages) catch e {
    fail Failure.cannot_start("{file.text()}: {e.message}")
  }
}

fn print(text: Str) {
  io.write_stdout(text) catch e { fail Failure.broke_down("the report was lost: {e}") }
}

fn show_plan(hotel: Site) -> Report {
  expected = Forecast.new(hotel)
  print(expected.moves + expected.report.render())
  expected.report
}

fn carry_out(options: Options) -> Report {
  match options.command {
    :plan(file) => show_plan(read_site(file, options.allowed_outages))
  }
}

fn report_error(exit_code: u8, message: Str) -> u8 {
  io.report(exit_code, "shuffle: {system.unquoted_line(message)}")
}

fn main() -> u8 {
  options = cli.read<Options>("shuffle") catch e { return cli.report(e) }
  outcome = carry_out(options) catch failure {
    return match failure {
      :cannot_start(message) => report_error(2, message)
      :broke_down(message) => report_error(3, message)
    }
  }

  if outcome.is_complete() { 0 } else { 1 }
}
