// Runs the real main on a simulated machine, for the tests in command/, which has a file for each
// topic. A test there picks its `Files`, and runs the command on them.
import json
import random
import server/scenarios { CommandResult, run_command, write_file }
import ./exports { Document, Export }
import ./model { Town }

const example_equipment: Str = embed "../example/equipment.csv"
const example_lines: Str = embed "../example/lines.csv"
const example_reports: Str = embed "../example/reports.csv"
pub const example_findings: Str = embed "../example/findings.txt"

pub data Files { equipment: Text, lines: Text, reports: Text = no_reports }

const no_reports = "report,time,line\n"

// The files in example/.
pub const example = Files {
  equipment: example_equipment,
  lines: example_lines,
  reports: example_reports,
}

// The rows of a reports file. `calls` has each report's name, time of day and line, as in
// "R02 09:00:30 A2, R01 09:00 A1".
fn rows_of(calls: Str) -> Text {
  calls.split(',')
    .map(call => {
      [name, clock, line] = call.words().list() else panic("a call has three parts")
      seconds = if clock.size == 5 { ":00" } else { "" }
      "{name},2027-01-08T{clock}{seconds}Z,{line}\n"
    })
    .join("")
}

// These three add to the end of a file.
pub fn Files.plus_equipment(self, rows: Str) -> Files {
  Files { ..self, equipment: @equipment + rows }
}

pub fn Files.plus_lines(self, rows: Str) -> Files { Files { ..self, lines: @lines + rows } }

pub fn Files.plus_calls(self, calls: Str) -> Files {
  Files { ..self, reports: @reports + rows_of(calls) }
}

// The same network, with only these reports.
pub fn Files.with_calls(self, calls: Str) -> Files {
  Files { ..self, reports: no_reports + rows_of(calls) }
}

pub const network_options = "--equipment equipment.csv --lines lines.csv"

// Plays a scene on a machine that has these files, for a test that needs more than `run` or `pipe`.
pub fn Files.on_machine(self, scene: fn()) {
  files = [
    ("equipment.csv", @equipment.bytes),
    ("lines.csv", @lines.bytes),
    ("reports.csv", @reports.bytes),
  ]
  scenarios.run(main, autostart: false, files: files, scene)
}

fn Files.result_of(self, arguments: Str, input: Str = "") -> CommandResult {
  var outcome: CommandResult? = none
  @on_machine(() => { outcome = run_command(arguments, input: input) })
  outcome else panic("the scene was played")
}

pub fn Files.run(self, options: Str = "") -> CommandResult {
  @result_of("{network_options} reports.csv {options}")
}

// The same, with the reports on standard input.
pub fn Files.pipe(self, options: Str = "") -> CommandResult {
  Files { ..self, reports: "" }.result_of("{network_options} {options}", @reports)
}

// The first line that's printed.
pub fn Files.summary(self, options: Str = "") -> Text { @run(options).stdout.cut('\n').0 }

pub fn help() -> List<Text> {
  example.result_of("--help").stdout.lines().map(line => copy line)
}

pub fn success(output: Str) -> CommandResult { CommandResult { stdout: output } }

const town = "--equipment equipment.csv --lines lines.csv"

fn with_example(scene: fn()) {
  files = [
    ("equipment.csv", example_equipment.bytes),
    ("lines.csv", example_lines.bytes),
    ("reports.csv", example_reports.bytes),
  ]
  scenarios.run(main, autostart: false, files: files, scene)
}

fn summary(options: Str) -> Text {
  run_command("{town} reports.csv {options}").stdout.cut('\n').0
}

pub fn refusal(exit_code: u8, message: Str) -> CommandResult {
  CommandResult { exit_code, stderr: "outages: {message}\n" }
}

test "the example, from a file or from standard input" with scenarios {
  with_example(() => {
    expected = CommandResult { stdout: example_findings }
    expect run_command("{town} reports.csv") == expected
    expect run_command(town, input: example_reports) == expected
    expect run_command("{town} -", input: example_reports) == expected
  })
}

test "bad input is reported with its file and line, and nothing is printed" with scenarios {
  with_example(() => {
    expect run_command("{town} absent") == refusal(2, `"absent": no such file or folder`)
    expect run_command(town, input: example_reports.replace("L03", "L99"))
      == refusal(1, `standard input:5: unknown line "L99"`)

    write_file("lines.csv", [0xff])
    expect run_command("{town} reports.csv") == refusal(1, "lines.csv: isn't UTF-8")

    write_file("equipment.csv", example_equipment + "POLE-1,CAB-QUAY\n")
    expect run_command("{town} reports.csv")
      == refusal(1, `equipment.csv:9: equipment "POLE-1" is listed twice`)
  })
}

test "from untidy files, the JSON and the text both say what the model does" (seed: u64)
    with scenarios {
  var rng = random.new(seed)
  export = Export.of(
    if each(false, true) { Town.random_traced(edit rng) } else { Town.random(edit rng) },
    edit rng,
  )
  with_example(() => {
    write_file("equipment.csv", Export.equipment_csv(edit rng))
    write_file("lines.csv", export.lines_csv(edit rng))
    write_file("reports.csv", export.reports_csv(edit rng))
    command = "{town} reports.csv {export.options()}"

    as_json = run_command("{command} --json")
    expect as_json.exit_code == 0 and as_json.stderr == ""
    document = json.decode_strict<Document>(as_json.stdout)
    export.expect_findings(document)

    as_text = run_command(command)
    expect as_text.exit_code == 0 and as_text.stderr == ""
    expect as_text.stdout.lines().map(line => line.words().list().join(" ")) == document.lines()
  })
}

test "with --skip-copies, a town prints the same with any copies or none" (seed: u64)
    with scenarios {
  var rng = random.new(seed)
  export = Export.of(
    if each(false, true) { Town.random_traced(edit rng) } else { Town.random(edit rng) },
    edit rng,
  )
  with_example(() => {
    write_file("equipment.csv", Export.equipment_csv(edit rng))
    write_file("lines.csv", export.lines_csv(edit rng))
    reports = export.reports_csv(edit rng)
    with_copies = export.reports_csv(edit rng, max_copies: 3)
    for format in ["", "--json"] {
      command = "{town} {export.options()} {format}"
      usual = run_command(command, input: reports)
      expect usual.exit_code == 0 and usual.stderr == ""
      expect run_command("{command} --skip-copies", input: reports) == usual
      expect run_command("{command} --skip-copies", input: with_copies) == usual
    }
  })
}

// The owner's cases for --trace are all in this village.
const village_equipment = """
  equipment,parent
  EX,
  CAB-A,EX
  CAB-B,EX
  POLE-A1,CAB-A
  POLE-A2,CAB-A
  POLE-A3,CAB-A
  POLE-B1,CAB-B
  POLE-B2,CAB-B
  OTHER,

  """

const village_lines = """
  line,latitude,longitude,equipment
  A1,50.7200,-3.5200,POLE-A1
  A2,50.7202,-3.5200,POLE-A1
  A3,50.7204,-3.5200,POLE-A1
  A4,50.7206,-3.5200,POLE-A2
  A5,50.7208,-3.5200,POLE-A2
  A6,50.7210,-3.5200,POLE-A2
  B1,50.7212,-3.5200,POLE-B1
  B2,50.7214,-3.5200,POLE-B1
  B3,50.7216,-3.5200,POLE-B2
  X1,50.7218,-3.5200,OTHER
  A7,50.7400,-3.5200,POLE-A3
  A8,50.7402,-3.5200,POLE-A3
  A9,50.7404,-3.5200,POLE-A3

  """

// `calls` has each report's name, time of day and line, as in "R02 09:00:30 A2, R01 09:00 A1".
fn expect_traced(calls: Str, options: Str, expected: Str, lines: Str = village_lines) {
  var reports = "report,time,line\n"
  for call in calls.split(',') {
    [name, clock, line] = call.words().list() else panic("a call has three parts")
    reports += "{name},2027-01-08T{clock}{if clock.size == 5 { ":00" } else { "" }}Z,{line}\n"
  }

  with_example(() => {
    write_file("equipment.csv", village_equipment)
    write_file("lines.csv", lines)
    write_file("reports.csv", reports)
    expect run_command("{town} reports.csv --trace {options}") == CommandResult { stdout: expected }
  })
}

test "a stray leaves, however often it called" with scenarios {
  calls = "R07 09:10 B1, R06 09:08 A5, R05 09:05 A4, R04 09:03 B1, R03 09:02 A2, R02 09:00 A1, "
    + "R01 08:50 B1"
  expected = """
    7 reports: 4 in 1 outage, 3 isolated

    Outage 1
      Start      2027-01-08T09:00:00Z
      Area       within 45 m of 50.7204, -3.52
      Equipment  CAB-A
      Serves     9 subscribers
      4 reports about 4 lines
        R02  2027-01-08T09:00:00Z  A1
        R03  2027-01-08T09:02:00Z  A2
        R05  2027-01-08T09:05:00Z  A4
        R06  2027-01-08T09:08:00Z  A5

    Isolated
        R01  2027-01-08T08:50:00Z  B1
        R04  2027-01-08T09:03:00Z  B1
        R07  2027-01-08T09:10:00Z  B1

    """
  expect_traced(calls, "", expected)
}

test "strays can form an outage, which has strays of its own" with scenarios {
  calls = "R09 09:08 X1, R08 09:07 A6, R07 09:06 B3, R06 09:05 A5, R05 09:04 B2, R04 09:03 A4, "
    + "R03 09:02 A2, R02 09:01 B1, R01 09:00 A1"
  expected = """
    9 reports: 8 in 2 outages, 1 isolated

    Outage 1
      Start      2027-01-08T09:00:00Z
      Area       within 58 m of 50.72052, -3.52
      Equipment  CAB-A
      Serves     9 subscribers
      5 reports about 5 lines
        R01  2027-01-08T09:00:00Z  A1
        R03  2027-01-08T09:02:00Z  A2
        R04  2027-01-08T09:03:00Z  A4
        R06  2027-01-08T09:05:00Z  A5
        R08  2027-01-08T09:07:00Z  A6

    Outage 2
      Start      2027-01-08T09:01:00Z
      Area       within 23 m of 50.7214, -3.52
      Equipment  CAB-B
      Serves     3 subscribers
      3 reports about 3 lines
        R02  2027-01-08T09:01:00Z  B1
        R05  2027-01-08T09:04:00Z  B2
        R07  2027-01-08T09:06:00Z  B3

    Isolated
        R09  2027-01-08T09:08:00Z  X1

    """
  expect_traced(calls, "--agree 55", expected)
}

test "a pole's lines are a crowd among themselves, but two poles' aren't" with scenarios {
  calls = "R07 14:15 B3, R06 14:10 B1, R05 14:05 B2, R04 14:00 B1, R03 09:20 A3, R02 09:10 A2, "
    + "R01 09:00 A1"
  expected = """
    7 reports: 3 in 1 outage, 4 isolated

    Outage 1
      Start      2027-01-08T09:00:00Z
      Area       within 23 m of 50.7202, -3.52
      Equipment  POLE-A1
      Serves     3 subscribers
      3 reports about 3 lines
        R01  2027-01-08T09:00:00Z  A1
        R02  2027-01-08T09:10:00Z  A2
        R03  2027-01-08T09:20:00Z  A3

    Isolated
        R04  2027-01-08T14:00:00Z  B1
        R05  2027-01-08T14:05:00Z  B2
        R06  2027-01-08T14:10:00Z  B1
        R07  2027-01-08T14:15:00Z  B3

    """
  expect_traced(calls, "--share 50", expected)
}

test "an outage takes in what it serves, from its start to the end of the hold" with scenarios {
  calls = "R08 11:15:01 A9, R07 11:15 A3, R06 10:00 B1, R05 09:15 A5, R04 09:10 A4, R03 09:05 A2, "
    + "R02 09:00 A1, R01 08:59 A7"
  expected = """
    8 reports: 5 in 1 outage, 3 isolated

    Outage 1
      Start      2027-01-08T09:00:00Z
      Area       within 45 m of 50.7204, -3.52
      Equipment  CAB-A
      Serves     9 subscribers
      5 reports about 5 lines
        R02  2027-01-08T09:00:00Z  A1
        R03  2027-01-08T09:05:00Z  A2
        R04  2027-01-08T09:10:00Z  A4
        R05  2027-01-08T09:15:00Z  A5
        R07  2027-01-08T11:15:00Z  A3

    Isolated
        R01  2027-01-08T08:59:00Z  A7
        R06  2027-01-08T10:00:00Z  B1
        R08  2027-01-08T11:15:01Z  A9

    """
  expect_traced(calls, "", expected)
}

test "an outage takes in a later one, but not an earlier one or what follows its span"
    with scenarios {
  calls = "R11 11:00 A7, R10 10:25 A9, R09 10:20 A8, R08 10:15 A7, R07 09:15 A5, R06 09:10 A4, "
    + "R05 09:05 A2, R04 09:00 A1, R03 09:05 A9, R02 08:50 A8, R01 08:40 A7"
  expected = """
    11 reports: 10 in 2 outages, 1 isolated

    Outage 1
      Start      2027-01-08T08:40:00Z
      Area       within 23 m of 50.7402, -3.52
      Equipment  POLE-A3
      Serves     3 subscribers
      3 reports about 3 lines
        R01  2027-01-08T08:40:00Z  A7
        R02  2027-01-08T08:50:00Z  A8
        R03  2027-01-08T09:05:00Z  A9

    Outage 2
      Start      2027-01-08T09:00:00Z
      Area       within 1,280 m of 50.72889, -3.52
      Equipment  CAB-A
      Serves     9 subscribers
      7 reports about 7 lines
        R04  2027-01-08T09:00:00Z  A1
        R05  2027-01-08T09:05:00Z  A2
        R06  2027-01-08T09:10:00Z  A4
        R07  2027-01-08T09:15:00Z  A5
        R08  2027-01-08T10:15:00Z  A7
        R09  2027-01-08T10:20:00Z  A8
        R10  2027-01-08T10:25:00Z  A9

    Isolated
        R11  2027-01-08T11:00:00Z  A7

    """
  expect_traced(calls, "--hold 60m", expected)
}

test "an outage takes nothing if too few of its equipment's subscribers called" with scenarios {
  calls = "R08 16:00 A7, R07 15:10 A4, R06 15:05 A2, R05 15:00 A1, R04 10:00 A7, R03 09:10 B1, "
    + "R02 09:05 A4, R01 09:00 A1"
  expected = """
    8 reports: 7 in 2 outages, 1 isolated

    Outage 1
      Start      2027-01-08T09:00:00Z
      Area       within 67 m of 50.7206, -3.52
      Equipment  EX
      Serves     12 subscribers
      3 reports about 3 lines
        R01  2027-01-08T09:00:00Z  A1
        R02  2027-01-08T09:05:00Z  A4
        R03  2027-01-08T09:10:00Z  B1

    Outage 2
      Start      2027-01-08T15:00:00Z
      Area       within 1,646 m of 50.7252, -3.52
      Equipment  CAB-A
      Serves     9 subscribers
      4 reports about 4 lines
        R05  2027-01-08T15:00:00Z  A1
        R06  2027-01-08T15:05:00Z  A2
        R07  2027-01-08T15:10:00Z  A4
        R08  2027-01-08T16:00:00Z  A7

    Isolated
        R04  2027-01-08T10:00:00Z  A7

    """
  expect_traced(calls, "--share 30", expected)
}

test "an outage takes nothing if it names no equipment" with scenarios {
  calls = "R08 14:30 A7, R07 13:10 A9, R06 13:05 A8, R05 13:00 A7, R04 10:00 A2, R03 09:10 X1, "
    + "R02 09:05 A4, R01 09:00 A1"
  expected = `{"outages":[{"start":"2027-01-08T09:00:00Z",`
    + `"area":{"latitude":50.7208000,"longitude":-3.5200000,"radius_meters":112},`
    + `"equipment":null,"subscribers":null,"line_count":3,"reports":[`
    + `{"report":"R01","time":"2027-01-08T09:00:00Z","line":"A1"},`
    + `{"report":"R02","time":"2027-01-08T09:05:00Z","line":"A4"},`
    + `{"report":"R03","time":"2027-01-08T09:10:00Z","line":"X1"}]},`
    + `{"start":"2027-01-08T13:00:00Z",`
    + `"area":{"latitude":50.7402000,"longitude":-3.5200000,"radius_meters":23},`
    + `"equipment":"POLE-A3","subscribers":3,"line_count":3,"reports":[`
    + `{"report":"R05","time":"2027-01-08T13:00:00Z","line":"A7"},`
    + `{"report":"R06","time":"2027-01-08T13:05:00Z","line":"A8"},`
    + `{"report":"R07","time":"2027-01-08T13:10:00Z","line":"A9"},`
    + `{"report":"R08","time":"2027-01-08T14:30:00Z","line":"A7"}]}],`
    + `"isolated":[`
    + `{"report":"R04","time":"2027-01-08T10:00:00Z","line":"A2"}]}`
    + "\n"
  expect_traced(calls, "--json", expected)
}

test "the hold may be zero, or longer than any calendar" with scenarios {
  with_example(() => {
    write_file("reports.csv", example_reports + "R13,9999-12-31T23:59:59Z,L06\n")
    expect summary("--trace --hold 0s") == "13 reports: 8 in 2 outages, 5 isolated"
    expect summary("--trace --hold 300000000h") == "13 reports: 9 in 2 outages, 4 isolated"
  })
}

// The owner's cases for --skip-copies are all in this hamlet.
const hamlet_lines = """
  line,latitude,longitude,equipment
  L1,50.7260,-3.5270,CAB-A
  L2,50.7263,-3.5264,CAB-A
  L3,50.7271,-3.5251,CAB-A
  L4,50.7274,-3.5246,CAB-A
  L5,50.7130,-3.5200,CAB-B
  L6,50.7132,-3.5196,CAB-B

  """

fn with_hamlet(reports: Str, scene: fn()) {
  with_example(() => {
    write_file("equipment.csv", "equipment,parent\nEX,\nCAB-A,EX\nCAB-B,EX\n")
    write_file("lines.csv", hamlet_lines)
    write_file("reports.csv", reports)
    scene()
  })
}

fn expect_skipped(reports: Str, options: Str, expected: Str) {
  with_hamlet(reports, () => {
    command = "{town} --skip-copies {options}"
    expect run_command("{command} reports.csv") == CommandResult { stdout: expected }
    expect run_command(command, input: reports) == CommandResult { stdout: expected }
  })
}

test "the reports where two exports overlap are listed and counted once" with scenarios {
  reports = """
    report,time,line
    R1,2027-01-08T09:02:00Z,L1
    R2,2027-01-08T09:06:00Z,L2
    R3,2027-01-08T09:10:00Z,L5
    R2,2027-01-08T09:06:00Z,L2
    R3,2027-01-08T09:10:00Z,L5
    R4,2027-01-08T09:20:00Z,L3
    R5,2027-01-08T09:41:00Z,L4

    """
  expected = """
    5 reports: 4 in 1 outage, 1 isolated

    Outage 1
      Start      2027-01-08T09:02:00Z
      Area       within 116 m of 50.7267, -3.52578
      Equipment  CAB-A
      4 reports about 4 lines
        R1  2027-01-08T09:02:00Z  L1
        R2  2027-01-08T09:06:00Z  L2
        R4  2027-01-08T09:20:00Z  L3
        R5  2027-01-08T09:41:00Z  L4

    Isolated
        R3  2027-01-08T09:10:00Z  L5

    """
  expect_skipped(reports, "", expected)
}

test "a copy may differ in its spaces, its offset and the columns that are ignored" with scenarios {
  reports = """
    report,time,line,status
    R1,2027-01-08T09:02:00Z,L1,open
    R2,2027-01-08T09:06:00Z,L2,open
    R4,2027-01-08T09:20:00Z,L3,open
     R1 ,2027-01-08T10:02:00+01:00,L1,assigned
    R1,2027-01-08T09:02:00Z,L1,closed

    """
  expected = """
    3 reports: 3 in 1 outage, 0 isolated

    Outage 1
      Start      2027-01-08T09:02:00Z
      Area       within 103 m of 50.72647, -3.52617
      Equipment  CAB-A
      3 reports about 3 lines
        R1  2027-01-08T09:02:00Z  L1
        R2  2027-01-08T09:06:00Z  L2
        R4  2027-01-08T09:20:00Z  L3

    """
  expect_skipped(reports, "", expected)
}

test "rows with different names are never copies, even if only the case differs" with scenarios {
  reports = """
    report,time,line
    R1,2027-01-08T09:02:00Z,L1
    r1,2027-01-08T09:02:00Z,L1
    R9,2027-01-08T09:02:00Z,L1
    R1,2027-01-08T09:02:00Z,L1
    R2,2027-01-08T09:06:00Z,L2
    R2,2027-01-08T09:06:00Z,L2

    """
  expected = """
    4 reports: 0 in 0 outages, 4 isolated

    Isolated
        R1  2027-01-08T09:02:00Z  L1
        R9  2027-01-08T09:02:00Z  L1
        r1  2027-01-08T09:02:00Z  L1
        R2  2027-01-08T09:06:00Z  L2

    """
  expect_skipped(reports, "", expected)
}

test "copies are skipped with --trace and in the JSON" with scenarios {
  reports = """
    report,time,line
    R1,2027-01-08T09:02:00Z,L1
    R2,2027-01-08T09:06:00Z,L2
    R3,2027-01-08T09:10:00Z,L5
    R4,2027-01-08T09:20:00Z,L3
    R6,2027-01-08T11:00:00Z,L4
    R4,2027-01-08T09:20:00Z,L3
    R6,2027-01-08T11:00:00Z,L4

    """
  expected = `{"outages":[{"start":"2027-01-08T09:02:00Z",`
    + `"area":{"latitude":50.7267000,"longitude":-3.5257800,"radius_meters":116},`
    + `"equipment":"CAB-A","subscribers":4,"line_count":4,"reports":[`
    + `{"report":"R1","time":"2027-01-08T09:02:00Z","line":"L1"},`
    + `{"report":"R2","time":"2027-01-08T09:06:00Z","line":"L2"},`
    + `{"report":"R4","time":"2027-01-08T09:20:00Z","line":"L3"},`
    + `{"report":"R6","time":"2027-01-08T11:00:00Z","line":"L4"}]}],`
    + `"isolated":[{"report":"R3","time":"2027-01-08T09:10:00Z","line":"L5"}]}`
    + "\n"
  expect_skipped(reports, "--trace --json", expected)
}

const two_reports = "report,time,line\nR1,2027-01-08T09:02:00Z,L1\nR2,2027-01-08T09:06:00Z,L2\n"
const three_reports = two_reports + "R4,2027-01-08T09:20:00Z,L3\n"

test "without --skip-copies, a copy is refused" with scenarios {
  with_hamlet(three_reports + "R2,2027-01-08T09:06:00Z,L2\n", () => {
    expect run_command("{town} reports.csv")
      == refusal(1, `reports.csv:5: report "R2" is listed twice`)
  })
}

test "--skip-copies doesn't apply to lines or equipment" with scenarios {
  with_hamlet(three_reports, () => {
    command = "{town} reports.csv --skip-copies"
    write_file("lines.csv", hamlet_lines + "L6,50.7132,-3.5196,CAB-B\n")
    expect run_command(command) == refusal(1, `lines.csv:8: line "L6" is listed twice`)

    write_file("equipment.csv", "equipment,parent\nEX,\nEX,\n")
    expect run_command(command) == refusal(1, `equipment.csv:3: equipment "EX" is listed twice`)
  })
}

test "a mistake in a copy stops the run" with scenarios {
  with_hamlet(two_reports + "R1,2027-01-08T09:02:00,L1\n", () => {
    expect run_command("{town} reports.csv --skip-copies") == refusal(
      1,
      `reports.csv:4: time "2027-01-08T09:02:00" isn't a time such as 2027-01-08T09:30:00Z`,
    )
  })
}

// Keeping the first R4 would give an outage in one order, and none in the other.
test "the order of two rows that disagree can't decide whether there's an outage" with scenarios {
  (near, far) = ("R4,2027-01-08T09:20:00Z,L3\n", "R4,2027-01-08T09:20:00Z,L5\n")
  with_hamlet(two_reports + each(near + far, far + near), () => {
    expect run_command("{town} reports.csv --skip-copies")
      == refusal(1, `reports.csv:5: report "R4" is listed twice, with a different time or line`)
  })
}

const stray_quotes = "stray quotes, such as ditto marks, seem to join this row to a later one"

test "two ditto marks can't hide the example's last report" with scenarios {
  rows = example_reports.lines().map(row => match row.cut(',').0 {
    "report" => "{row},note\n"
    "R11" | "R12" => "{row},\"\n"
    else => "{row},\n"
  })

  with_example(() => {
    expect run_command(town, input: rows.join(""))
      == refusal(1, "standard input:12: {stray_quotes}")
  })
}

test "ditto marks are refused in a last column or a middle one, with either line ending"
    with scenarios {
  reports = "report,time,line,note\nR1,2027-01-08T09:02:00Z,L1,no sync\n"
    + "R2,2027-01-08T09:06:00Z,L2,\"\nR3,2027-01-08T09:20:00Z,L3,\"\n"
  lines = "line,street,latitude,longitude,equipment\r\n"
    + "L1,Hill Road,50.7260,-3.5270,CAB-A\r\nL2,Mill Lane,50.7263,-3.5264,CAB-A\r\n"
    + "L3,\",50.7271,-3.5251,CAB-A\r\nL4,\",50.7274,-3.5246,CAB-A\r\n"
  with_hamlet(reports, () => {
    expect run_command("{town} reports.csv") == refusal(1, "reports.csv:3: {stray_quotes}")

    write_file("lines.csv", lines)
    expect run_command(town, input: three_reports) == refusal(1, "lines.csv:4: {stray_quotes}")
  })
}

test "other notes may have several lines, commas and quotes" with scenarios {
  reports = "report,time,line,note\nR1,2027-01-08T09:02:00Z,L1,\"\nno sync, twice\n\"\n"
    + "R2,2027-01-08T09:06:00Z,L2,\"no sync\nthanks,\"\nR3,2027-01-08T09:20:00Z,L3,\"\"\"\"\n"
    + "R4,2027-01-08T09:25:00Z,L4,\", again,\"\n"
  expected = """
    4 reports: 4 in 1 outage, 0 isolated

    Outage 1
      Start      2027-01-08T09:02:00Z
      Area       within 116 m of 50.7267, -3.52578
      Equipment  CAB-A
      4 reports about 4 lines
        R1  2027-01-08T09:02:00Z  L1
        R2  2027-01-08T09:06:00Z  L2
        R3  2027-01-08T09:20:00Z  L3
        R4  2027-01-08T09:25:00Z  L4

    """
  with_hamlet(reports, () => {
    expect run_command("{town} reports.csv") == CommandResult { stdout: expected }
  })
}

test "a call from a line at 0, 0 doesn't stretch the example's first outage" with scenarios {
  with_example(() => {
    write_file("lines.csv", example_lines + "L11,0,0,POLE-1\n")
    write_file("reports.csv", example_reports + "R13,2027-01-08T09:15:00Z,L11\n")
    expect run_command("{town} reports.csv --trace").stdout.contains("within 116 m of 50.7267")
    expect summary("--trace") == "13 reports: 8 in 2 outages, 5 isolated"
  })
}

const cabinet_lines = """
  line,latitude,longitude,equipment
  L1,50.7260,-3.5270,CAB-A
  L2,50.7263,-3.5264,CAB-A
  L3,50.7271,-3.5251,CAB-A
  L4,50.7274,-3.5246,CAB-A

  """

test "an outage takes in a follow-up from 99 km away, but not from 101" with scenarios {
  lines =
    cabinet_lines + "L5,0.0000,0.0000,CAB-A\nL6,51.6200,-3.5270,CAB-A\nL7,49.8200,-3.5270,CAB-A\n"
  calls = "R1 09:02 L1, R2 09:06 L2, R3 09:20 L3, R4 09:30 L5, R5 09:40 L6, R6 09:50 L7"
  expected = """
    6 reports: 4 in 1 outage, 2 isolated

    Outage 1
      Start      2027-01-08T09:02:00Z
      Area       within 74,517 m of 50.94985, -3.52637
      Equipment  CAB-A
      Serves     7 subscribers
      4 reports about 4 lines
        R1  2027-01-08T09:02:00Z  L1
        R2  2027-01-08T09:06:00Z  L2
        R3  2027-01-08T09:20:00Z  L3
        R5  2027-01-08T09:40:00Z  L6

    Isolated
        R4  2027-01-08T09:30:00Z  L5
        R6  2027-01-08T09:50:00Z  L7

    """
  expect_traced(calls, "", expected, lines)
}

test "an outage that's too far away to be taken in has its own turn" with scenarios {
  lines = cabinet_lines + "Z1,0.0000,0.0000,CAB-A\nZ2,0.0000,0.0000,CAB-A\nZ3,0.0000,0.0000,CAB-A\n"
  calls =
    "R1 09:02 L1, R2 09:06 L2, R3 09:20 L3, R4 09:22 L4, R5 09:26 Z1, R6 09:27 Z2, R7 09:28 Z3"
  expected = """
    7 reports: 7 in 2 outages, 0 isolated

    Outage 1
      Start      2027-01-08T09:02:00Z
      Area       within 116 m of 50.7267, -3.52578
      Equipment  CAB-A
      Serves     7 subscribers
      4 reports about 4 lines
        R1  2027-01-08T09:02:00Z  L1
        R2  2027-01-08T09:06:00Z  L2
        R3  2027-01-08T09:20:00Z  L3
        R4  2027-01-08T09:22:00Z  L4

    Outage 2
      Start      2027-01-08T09:26:00Z
      Area       within 0 m of 0, 0
      Equipment  CAB-A
      Serves     7 subscribers
      3 reports about 3 lines
        R5  2027-01-08T09:26:00Z  Z1
        R6  2027-01-08T09:27:00Z  Z2
        R7  2027-01-08T09:28:00Z  Z3

    """
  expect_traced(calls, "", expected, lines)
}

const two_cabinets = """
  line,latitude,longitude,equipment
  A1,50.7261,-3.5270,CAB-A
  A2,50.7262,-3.5270,CAB-A
  A3,50.7263,-3.5270,CAB-A
  A4,50.7264,-3.5270,CAB-A
  A5,50.7265,-3.5270,CAB-A
  A6,50.7266,-3.5270,CAB-A
  A7,50.7267,-3.5270,CAB-A
  B1,50.7261,-3.5260,CAB-B
  B2,50.7262,-3.5260,CAB-B
  B3,50.7263,-3.5260,CAB-B

  """

test "two faults that only strays linked are two outages" with scenarios {
  calls = "R01 09:00 A1, R02 09:00 A2, R03 09:00 A3, R04 09:20 B1, R05 09:40 B2, R06 10:00 B3, "
    + "R07 10:20 B1, R08 10:40 A4, R09 10:40 A5, R10 10:40 A6"
  expected = """
    10 reports: 10 in 3 outages, 0 isolated

    Outage 1
      Start      2027-01-08T09:00:00Z
      Area       within 12 m of 50.7262, -3.527
      Equipment  CAB-A
      Serves     7 subscribers
      3 reports about 3 lines
        R01  2027-01-08T09:00:00Z  A1
        R02  2027-01-08T09:00:00Z  A2
        R03  2027-01-08T09:00:00Z  A3

    Outage 2
      Start      2027-01-08T09:20:00Z
      Area       within 12 m of 50.7262, -3.526
      Equipment  CAB-B
      Serves     3 subscribers
      4 reports about 3 lines
        R04  2027-01-08T09:20:00Z  B1
        R05  2027-01-08T09:40:00Z  B2
        R06  2027-01-08T10:00:00Z  B3
        R07  2027-01-08T10:20:00Z  B1

    Outage 3
      Start      2027-01-08T10:40:00Z
      Area       within 12 m of 50.7265, -3.527
      Equipment  CAB-A
      Serves     7 subscribers
      3 reports about 3 lines
        R08  2027-01-08T10:40:00Z  A4
        R09  2027-01-08T10:40:00Z  A5
        R10  2027-01-08T10:40:00Z  A6

    """
  expect_traced(calls, "--agree 60 --hold 1h", expected, two_cabinets)
}

test "a silence cuts off a lone line, unless it's no longer than the hold" with scenarios {
  calls = "R01 09:00 A7, R02 09:20 B1, R03 09:40 B2, R04 10:00 B3, R05 10:20 A1, R06 10:20 A2, "
    + "R07 10:20 A3, R08 10:40 B2, R09 11:00 B3, R10 11:20 A4, R11 11:20 A5, R12 11:20 A6"
  expected = """
    12 reports: 11 in 2 outages, 1 isolated

    Outage 1
      Start      2027-01-08T09:20:00Z
      Area       within 12 m of 50.7262, -3.526
      Equipment  CAB-B
      Serves     3 subscribers
      5 reports about 3 lines
        R02  2027-01-08T09:20:00Z  B1
        R03  2027-01-08T09:40:00Z  B2
        R04  2027-01-08T10:00:00Z  B3
        R08  2027-01-08T10:40:00Z  B2
        R09  2027-01-08T11:00:00Z  B3

    Outage 2
      Start      2027-01-08T10:20:00Z
      Area       within 28 m of 50.72635, -3.527
      Equipment  CAB-A
      Serves     7 subscribers
      6 reports about 6 lines
        R05  2027-01-08T10:20:00Z  A1
        R06  2027-01-08T10:20:00Z  A2
        R07  2027-01-08T10:20:00Z  A3
        R10  2027-01-08T11:20:00Z  A4
        R11  2027-01-08T11:20:00Z  A5
        R12  2027-01-08T11:20:00Z  A6

    Isolated
        R01  2027-01-08T09:00:00Z  A7

    """
  expect_traced(calls, "--agree 60 --hold 1h", expected, two_cabinets)
}

test "calls from next door every 20 minutes don't join faults at 9:00 and 15:00" with scenarios {
  var lines = "line,latitude,longitude,equipment\n", reports = "report,time,line\n"
  for n in 0..100 {
    lines += "A{n},50.726,-3.527,CAB-A\n"
    reports += "R{n},2027-01-08T{["09", "15"][n / 50]}:00:00Z,A{n}\n"
  }

  for n in 1..18 {
    lines += "B{n},50.726,-3.526,CAB-B\n"
    reports += "S{n},2027-01-08T{(9 + n / 3).zero_pad(2)}:{(n % 3 * 20).zero_pad(2)}:00Z,B{n}\n"
  }

  with_hamlet(reports, () => {
    write_file("lines.csv", lines)
    expect summary("") == "117 reports: 117 in 1 outage, 0 isolated"

    // The third is the calls from next door.
    expect summary("--trace") == "117 reports: 117 in 3 outages, 0 isolated"
  })
}

test "a no-break space or a byte order mark doesn't make a copy another report" with scenarios {
  name = each("R02\u{a0}", "\u{feff}R02")
  with_example(() => {
    reports = example_reports + "{name},2027-01-08T09:02:00Z,L02\n"
    expect run_command("{town} --skip-copies", input: reports)
      == CommandResult { stdout: example_findings }
  })
}

test "invisible spaces are dropped around any cell, and from the row that's kept" with scenarios {
  reports = "report,time,line\nR1,2027-01-08T09:02:00Z,L1\nR2\u{a0},2027-01-08T09:06:00Z,L2\n"
    + "\u{feff}R1,2027-01-08T09:02:00Z,L1\nR2,2027-01-08T09:06:00Z,L2\n"
    + "R3,2027-01-08T09:20:00Z, \u{a0}L3\u{a0} \n"
  expected = """
    3 reports: 3 in 1 outage, 0 isolated

    Outage 1
      Start      2027-01-08T09:02:00Z
      Area       within 103 m of 50.72647, -3.52617
      Equipment  CAB-A
      3 reports about 3 lines
        R1  2027-01-08T09:02:00Z  L1
        R2  2027-01-08T09:06:00Z  L2
        R3  2027-01-08T09:20:00Z  L3

    """
  expect_skipped(reports, "", expected)
}

// This one is here because the constants are private.
test "the defaults for tracing are the ones in README.md" {
  expect default_agree == 80 and default_hold == 2h
}
