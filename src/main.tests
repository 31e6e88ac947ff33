// Runs the real main on a simulated machine, for the tests in command/, which has a file for each
// topic. A test there picks its `Files`, and runs the command on them.
import server/scenarios { CommandResult, run_command }

const example_equipment: Str = embed "../example/equipment.csv"
const example_lines: Str = embed "../example/lines.csv"
const example_reports: Str = embed "../example/reports.csv"
pub const example_findings: Str = embed "../example/findings.txt"

pub data Files { equipment: Text, lines: Text, reports: Text = no_reports }

const no_reports = "report,time,line\n"

// The files in example/.
pub const example = Files {
  equipment: example_equipment,
  lines: example_lines,
  reports: example_reports,
}

// Two cabinets' poles along one road, with a line on another network. A7 to A9 are 2 km farther on.
pub const village = Files {
  equipment: """
    equipment,parent
    EX,
    CAB-A,EX
    CAB-B,EX
    POLE-A1,CAB-A
    POLE-A2,CAB-A
    POLE-A3,CAB-A
    POLE-B1,CAB-B
    POLE-B2,CAB-B
    OTHER,

    """,
  lines: """
    line,latitude,longitude,equipment
    A1,50.7200,-3.5200,POLE-A1
    A2,50.7202,-3.5200,POLE-A1
    A3,50.7204,-3.5200,POLE-A1
    A4,50.7206,-3.5200,POLE-A2
    A5,50.7208,-3.5200,POLE-A2
    A6,50.7210,-3.5200,POLE-A2
    B1,50.7212,-3.5200,POLE-B1
    B2,50.7214,-3.5200,POLE-B1
    B3,50.7216,-3.5200,POLE-B2
    X1,50.7218,-3.5200,OTHER
    A7,50.7400,-3.5200,POLE-A3
    A8,50.7402,-3.5200,POLE-A3
    A9,50.7404,-3.5200,POLE-A3

    """,
}

// Four lines on one cabinet, and two on another that's 1.5 km away. None is on the mast.
pub const hamlet = Files {
  equipment: "equipment,parent\nEX,\nCAB-A,EX\nCAB-B,EX\nMAST,\n",
  lines: """
    line,latitude,longitude,equipment
    L1,50.7260,-3.5270,CAB-A
    L2,50.7263,-3.5264,CAB-A
    L3,50.7271,-3.5251,CAB-A
    L4,50.7274,-3.5246,CAB-A
    L5,50.7130,-3.5200,CAB-B
    L6,50.7132,-3.5196,CAB-B

    """,
}

// The rows of a reports file. `calls` has each report's name, time of day and line, as in
// "R02 09:00:30 A2, R01 09:00 A1".
fn rows_of(calls: Str) -> Text {
  calls.split(',')
    .map(call => {
      [name, clock, line] = call.words().list() else panic("a call has three parts")
      seconds = if clock.size == 5 { ":00" } else { "" }
      "{name},2027-01-08T{clock}{seconds}Z,{line}\n"
    })
    .join("")
}

// These three add to the end of a file.
pub fn Files.plus_equipment(self, rows: Str) -> Files {
  Files { ..self, equipment: @equipment + rows }
}

pub fn Files.plus_lines(self, rows: Str) -> Files { Files { ..self, lines: @lines + rows } }

pub fn Files.plus_calls(self, calls: Str) -> Files {
  Files { ..self, reports: @reports + rows_of(calls) }
}

// The same network, with only these reports.
pub fn Files.with_calls(self, calls: Str) -> Files {
  Files { ..self, reports: no_reports + rows_of(calls) }
}

pub const network_options = "--equipment equipment.csv --lines lines.csv"

// Plays a scene on a machine that has these files, for a test that needs more than `run` or `pipe`.
pub fn Files.on_machine(self, scene: fn()) {
  files = [
    ("equipment.csv", @equipment.bytes),
    ("lines.csv", @lines.bytes),
    ("reports.csv", @reports.bytes),
  ]
  scenarios.run(main, autostart: false, files: files, scene)
}

fn Files.result_of(self, arguments: Str, input: Str = "") -> CommandResult {
  var outcome: CommandResult? = none
  @on_machine(() => { outcome = run_command(arguments, input: input) })
  outcome else panic("the scene was played")
}

pub fn Files.run(self, options: Str = "") -> CommandResult {
  @result_of("{network_options} reports.csv {options}")
}

// The same, with the reports on standard input.
pub fn Files.pipe(self, options: Str = "") -> CommandResult {
  Files { ..self, reports: "" }.result_of("{network_options} {options}", @reports)
}

// The first line that's printed.
pub fn Files.summary(self, options: Str = "") -> Text { @run(options).stdout.cut('\n').0 }

pub fn help() -> List<Text> {
  example.result_of("--help").stdout.lines().map(line => copy line)
}

pub fn success(output: Str) -> CommandResult { CommandResult { stdout: output } }

pub fn refusal(exit_code: u8, message: Str) -> CommandResult {
  CommandResult { exit_code, stderr: "outages: {message}\n" }
}

// This one is here because the constants are private.
test "the defaults for tracing are the ones in README.md" {
  expect default_agree == 80 and default_hold == 2h
}
