// shuffle SITE
//
// Moves a hotel's wireless access points to a new channel plan.
import cli
import io
import system
import ./site { Site }
import ./site_file

// Moves a hotel's wireless access points to a new channel plan.
data Options { file: cli.File }

Options is cli.Cli { file as "SITE" }

// The ways that a command can fail. Each one holds the message for the user.
type Failure = cannot_start(Text)

fn read_site(file: cli.File, allowed_outages: [Text]) -> Site {
  contents = io.read(file.path()) catch e { fail Failure.cannot_start("{e}") }
  site_file.parse(contents, allowed_outages) catch e {
    fail Failure.cannot_start("{file.text()}: {e.message}")
  }
}

fn report_error(exit_code: u8, message: Str) -> u8 {
  io.report(exit_code, "shuffle: {system.unquoted_line(message)}")
}

fn main() -> u8 {
  options = cli.read<Options>("shuffle") catch e { return cli.report(e) }
  hotel = read_site(options.file, []) catch :cannot_start(message) {
    return report_error(2, message)
  }

  Console.print("{hotel.points.size} points cover {hotel.rooms.size} rooms")
  0
}
