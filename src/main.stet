// outages --equipment FILE --lines FILE [REPORTS]
//
// Reads the files and prints the findings. No other module reaches the outside world.
import cli
import io
import system
import ./geo { Radius }
import ./input
import ./network { Network, Report }
import ./outages
import ./output { Answer }
import ./sheet { Mistake }
import ./strays { Agreement }
import ./thresholds { CrowdSize, Percent, Thresholds, Window }
import ./tracing { Tracing }

// Groups fault reports by place and time, to tell shared outages from isolated problems.
data Options {
  reports: cli.FileOrDash?,  // CSV of report, time, line (standard input if left out)
  lines: cli.File,           // CSV of line, latitude, longitude, equipment
  equipment: cli.File,       // CSV of equipment, parent
  radius: Radius = 300,      // how far apart neighboring reports may be
  window: Window = 30m,      // how long apart neighboring reports may be
  min_lines: CrowdSize = 3,  // the fewest lines that make a crowd
  share: Percent = 2,        // a crowd also needs this share of the subscribers in the radius
  trace: Bool,               // trace each outage to its equipment
  agree: Agreement?,         // the share of lines that --trace needs on a piece (80 by default)
  hold: Window?,             // how long --trace waits for follow-ups (2h by default)
  skip_copies: Bool,         // skip rows that repeat an earlier report's name, time and line
  json: Bool,                // print JSON
} where trace or (agree is none and hold is none), "--agree and --hold need --trace"

Options is cli.Cli {
  reports as "REPORTS",
  radius as "--radius METERS",
  share as "--share PERCENT",
  agree as "--agree PERCENT"
}

const default_agree = 80
const default_hold = 2h

const bad_input = 1
const read_failed = 2
const write_failed = 3

data Failure { exit_code: u8, message: Text }

// Reads a file, or standard input if there's none, and parses it.
fn load<T: Owned>(file: cli.File?, parse: fn(Str) -> T fails Mistake) -> T {
  name = if file is some(named) { named.text() } else { "standard input" }
  bytes = io.reader_or_stdin(file?.path()).read_all() catch e {
    fail Failure { exit_code: read_failed, message: "{e}" }
  }

  text = bytes.utf8() else fail Failure { exit_code: bad_input, message: "{name}: isn't UTF-8" }
  parse(text) catch mistake {
    fail Failure {
      exit_code: bad_input,
      message: "{name}:{mistake.line_number}: {mistake.message}",
    }
  }
}

fn answer_for(options: Options, network: Network, reports: [Report]) -> Answer {
  // The reports are traced exactly when that's asked for, and with the settings that are asked for.
  spec asked = Thresholds {
    radius: options.radius,
    window: options.window,
    min_lines: options.min_lines,
    share: options.share,
  }

  spec settings = Tracing { agree: options.agree else 80, hold: options.hold else 2h }
  claim match result {
    :grouped(findings) => not options.trace and findings == outages.find(network, reports, asked)
    :traced(traced) => options.trace and traced == tracing.find(network, reports, asked, settings)
  }

  Options { radius, window, min_lines, share, .. } = options
  thresholds = Thresholds { radius, window, min_lines, share }
  if not options.trace { return :grouped(outages.find(network, reports, thresholds)) }

  agree = options.agree else default_agree
  hold = options.hold else default_hold
  :traced(tracing.find(network, reports, thresholds, Tracing { agree, hold }))
}

fn run(options: Options) {
  // Each step gets all that the one before it made, and the options that were asked for.
  claim before input.read_lines(_, given) {
    last input.read_equipment returned made and made.pieces == given.pieces
  }

  claim before input.read_reports(_, given, skip_copies) {
    last input.read_lines returned made
      and identical(made, given)
      and skip_copies == options.skip_copies
  }

  claim before answer_for(asked, given, calls) {
    last input.read_reports(_, known, _) returned made
      and identical(known, given)
      and made == calls
      and identical(asked, options)
  }

  // It prints that answer, and nothing else.
  claim if succeeds {
    last answer_for(_, given, _) returned found
      and io.printed()
        == (if options.json {
          output.as_json(given, found)
        } else {
          output.as_text(given, found)
        }).bytes
  }

  equipment = load(options.equipment, text => input.read_equipment(text))
  network = load(options.lines, text => input.read_lines(text, equipment))
  reports =
    load(options.reports?.file(), text => input.read_reports(text, network, options.skip_copies))

  answer = answer_for(options, network, reports)
  text = if options.json {
    output.as_json(network, answer)
  } else {
    output.as_text(network, answer)
  }

  io.with_stdout(add => add(text)) catch e {
    fail Failure { exit_code: write_failed, message: "the output is incomplete: {e}" }
  }
}

fn main() -> u8 {
  options = cli.read<Options>("outages") catch e { return cli.report(e) }
  run(options) catch failure {
    return io.report(failure.exit_code, "outages: {system.unquoted_line(failure.message)}")
  }

  0
}
