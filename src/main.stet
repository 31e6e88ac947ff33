// outages --equipment FILE --lines FILE [REPORTS]
//
// Reads the files and prints the findings. No other module reaches the outside world.
import cli
import io
import system
import ./geo { Radius }
import ./input
import ./outages
import ./output
import ./sheet { Mistake }
import ./strays { Agreement }
import ./thresholds { CrowdSize, Percent, Thresholds, Window }
import ./tracing { Tracing }

// Groups fault reports by place and time, to tell shared outages from isolated problems.
data Options {
  reports: cli.FileOrDash?,  // CSV of report, time, line (standard input if left out)
  lines: cli.File,           // CSV of line, latitude, longitude, equipment
  equipment: cli.File,       // CSV of equipment, parent
  radius: Radius = 300,      // how far apart neighboring reports may be
  window: Window = 30m,      // how long apart neighboring reports may be
  min_lines: CrowdSize = 3,  // the fewest lines that make a crowd
  share: Percent = 2,        // a crowd also needs this share of the subscribers in the radius
  trace: Bool,               // trace each outage to its equipment
  agree: Agreement?,         // the share of lines that --trace needs on a piece (80 by default)
  hold: Window?,             // how long --trace waits for follow-ups (2h by default)
  skip_copies: Bool,         // skip rows that repeat an earlier report's name, time and line
  json: Bool,                // print JSON
} where trace or (agree is none and hold is none), "--agree and --hold need --trace"

Options is cli.Cli {
  reports as "REPORTS",
  radius as "--radius METERS",
  share as "--share PERCENT",
  agree as "--agree PERCENT"
}

const default_agree = 80
const default_hold = 2h

const bad_input = 1
const read_failed = 2
const write_failed = 3

data Failure { exit_code: u8, message: Text }

// Reads a file, or standard input if there's none, and parses it.
fn load<T: Owned>(file: cli.File?, parse: fn(Str) -> T fails Mistake) -> T {
  name = if file is some(named) { named.text() } else { "standard input" }
  bytes = io.reader_or_stdin(file?.path()).read_all() catch e {
    fail Failure { exit_code: read_failed, message: "{e}" }
  }

  text = bytes.utf8() else fail Failure { exit_code: bad_input, message: "{name}: isn't UTF-8" }
  parse(text) catch mistake {
    fail Failure {
      exit_code: bad_input,
      message: "{name}:{mistake.line_number}: {mistake.message}",
    }
  }
}

fn run(options: Options) {
  // Each step gets all that the one before it made, and the thresholds are the ones asked for.
  claim before input.read_lines(_, given) {
    last input.read_equipment returned made and made.pieces == given.pieces
  }

  claim before input.read_reports(_, given, skip_copies) {
    last input.read_lines returned made
      and identical(made, given)
      and skip_copies == options.skip_copies
  }

  claim before outages.find(given, calls, thresholds) {
    last input.read_reports(_, known, _) returned made
      and identical(known, given)
      and made == calls
      and thresholds.radius == options.radius
      and thresholds.window == options.window
      and thresholds.min_lines == options.min_lines
      and thresholds.share == options.share
  }

  claim before tracing.find(given, calls, thresholds, settings) {
    last input.read_reports(_, known, _) returned made
      and identical(known, given)
      and made == calls
      and thresholds.radius == options.radius
      and thresholds.window == options.window
      and thresholds.min_lines == options.min_lines
      and thresholds.share == options.share
      and settings.agree == (options.agree else 80)
      and settings.hold == (options.hold else 2h)
  }

  // It prints those findings, and nothing else.
  claim if succeeds and not options.trace {
    last outages.find(given, _, _) returned found
      and io.printed()
        == (if options.json {
          output.as_json(given, found)
        } else {
          output.as_text(given, found)
        }).bytes
  }

  claim if succeeds and options.trace {
    last tracing.find(given, _, _, _) returned found
      and io.printed()
        == (if options.json {
          output.as_json(given, found)
        } else {
          output.as_text(given, found)
        }).bytes
  }

  equipment = load(options.equipment, text => input.read_equipment(text))
  network = load(options.lines, text => input.read_lines(text, equipment))
  reports =
    load(options.reports?.file(), text => input.read_reports(text, network, options.skip_copies))

  Options { radius, window, min_lines, share, .. } = options
  thresholds = Thresholds { radius, window, min_lines, share }
  findings = if options.trace {
    agree = options.agree else default_agree
    hold = options.hold else default_hold
    tracing.find(network, reports, thresholds, Tracing { agree, hold })
  } else {
    outages.find(network, reports, thresholds)
  }

  text = if options.json {
    output.as_json(network, findings)
  } else {
    output.as_text(network, findings)
  }

  io.with_stdout(add => add(text)) catch e {
    fail Failure { exit_code: write_failed, message: "the output is incomplete: {e}" }
  }
}

fn main() -> u8 {
  options = cli.read<Options>("outages") catch e { return cli.report(e) }
  run(options) catch failure {
    return io.report(failure.exit_code, "outages: {system.unquoted_line(failure.message)}")
  }

  0
}
