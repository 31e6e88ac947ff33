// Runs the real main on a simulated machine, for the tests in command/, which has a file for each
// topic. A test there picks its `Files`, and runs the command on them.
import json
import random
import server/scenarios { CommandResult, run_command, write_file }
import ./exports { Document, Export }
import ./model { Town }

const example_equipment: Str = embed "../example/equipment.csv"
const example_lines: Str = embed "../example/lines.csv"
const example_reports: Str = embed "../example/reports.csv"
pub const example_findings: Str = embed "../example/findings.txt"

pub data Files { equipment: Text, lines: Text, reports: Text = no_reports }

const no_reports = "report,time,line\n"

// The files in example/.
pub const example = Files {
  equipment: example_equipment,
  lines: example_lines,
  reports: example_reports,
}

// Two cabinets' poles along one road, with a line on another network. A7 to A9 are 2 km farther on.
pub const village = Files {
  equipment: """
    equipment,parent
    EX,
    CAB-A,EX
    CAB-B,EX
    POLE-A1,CAB-A
    POLE-A2,CAB-A
    POLE-A3,CAB-A
    POLE-B1,CAB-B
    POLE-B2,CAB-B
    OTHER,

    """,
  lines: """
    line,latitude,longitude,equipment
    A1,50.7200,-3.5200,POLE-A1
    A2,50.7202,-3.5200,POLE-A1
    A3,50.7204,-3.5200,POLE-A1
    A4,50.7206,-3.5200,POLE-A2
    A5,50.7208,-3.5200,POLE-A2
    A6,50.7210,-3.5200,POLE-A2
    B1,50.7212,-3.5200,POLE-B1
    B2,50.7214,-3.5200,POLE-B1
    B3,50.7216,-3.5200,POLE-B2
    X1,50.7218,-3.5200,OTHER
    A7,50.7400,-3.5200,POLE-A3
    A8,50.7402,-3.5200,POLE-A3
    A9,50.7404,-3.5200,POLE-A3

    """,
}

// Four lines on one cabinet, and two on another that's 1.5 km away. None is on the mast.
pub const hamlet = Files {
  equipment: "equipment,parent\nEX,\nCAB-A,EX\nCAB-B,EX\nMAST,\n",
  lines: """
    line,latitude,longitude,equipment
    L1,50.7260,-3.5270,CAB-A
    L2,50.7263,-3.5264,CAB-A
    L3,50.7271,-3.5251,CAB-A
    L4,50.7274,-3.5246,CAB-A
    L5,50.7130,-3.5200,CAB-B
    L6,50.7132,-3.5196,CAB-B

    """,
}

// The rows of a reports file. `calls` has each report's name, time of day and line, as in
// "R02 09:00:30 A2, R01 09:00 A1".
fn rows_of(calls: Str) -> Text {
  calls.split(',')
    .map(call => {
      [name, clock, line] = call.words().list() else panic("a call has three parts")
      seconds = if clock.size == 5 { ":00" } else { "" }
      "{name},2027-01-08T{clock}{seconds}Z,{line}\n"
    })
    .join("")
}

// These three add to the end of a file.
pub fn Files.plus_equipment(self, rows: Str) -> Files {
  Files { ..self, equipment: @equipment + rows }
}

pub fn Files.plus_lines(self, rows: Str) -> Files { Files { ..self, lines: @lines + rows } }

pub fn Files.plus_calls(self, calls: Str) -> Files {
  Files { ..self, reports: @reports + rows_of(calls) }
}

// The same network, with only these reports.
pub fn Files.with_calls(self, calls: Str) -> Files {
  Files { ..self, reports: no_reports + rows_of(calls) }
}

pub const network_options = "--equipment equipment.csv --lines lines.csv"

// Plays a scene on a machine that has these files, for a test that needs more than `run` or `pipe`.
pub fn Files.on_machine(self, scene: fn()) {
  files = [
    ("equipment.csv", @equipment.bytes),
    ("lines.csv", @lines.bytes),
    ("reports.csv", @reports.bytes),
  ]
  scenarios.run(main, autostart: false, files: files, scene)
}

fn Files.result_of(self, arguments: Str, input: Str = "") -> CommandResult {
  var outcome: CommandResult? = none
  @on_machine(() => { outcome = run_command(arguments, input: input) })
  outcome else panic("the scene was played")
}

pub fn Files.run(self, options: Str = "") -> CommandResult {
  @result_of("{network_options} reports.csv {options}")
}

// The same, with the reports on standard input.
pub fn Files.pipe(self, options: Str = "") -> CommandResult {
  Files { ..self, reports: "" }.result_of("{network_options} {options}", @reports)
}

// The first line that's printed.
pub fn Files.summary(self, options: Str = "") -> Text { @run(options).stdout.cut('\n').0 }

pub fn help() -> List<Text> {
  example.result_of("--help").stdout.lines().map(line => copy line)
}

pub fn success(output: Str) -> CommandResult { CommandResult { stdout: output } }

const town = "--equipment equipment.csv --lines lines.csv"

fn with_example(scene: fn()) {
  files = [
    ("equipment.csv", example_equipment.bytes),
    ("lines.csv", example_lines.bytes),
    ("reports.csv", example_reports.bytes),
  ]
  scenarios.run(main, autostart: false, files: files, scene)
}

fn summary(options: Str) -> Text {
  run_command("{town} reports.csv {options}").stdout.cut('\n').0
}

pub fn refusal(exit_code: u8, message: Str) -> CommandResult {
  CommandResult { exit_code, stderr: "outages: {message}\n" }
}

test "the example, from a file or from standard input" with scenarios {
  with_example(() => {
    expected = CommandResult { stdout: example_findings }
    expect run_command("{town} reports.csv") == expected
    expect run_command(town, input: example_reports) == expected
    expect run_command("{town} -", input: example_reports) == expected
  })
}

test "bad input is reported with its file and line, and nothing is printed" with scenarios {
  with_example(() => {
    expect run_command("{town} absent") == refusal(2, `"absent": no such file or folder`)
    expect run_command(town, input: example_reports.replace("L03", "L99"))
      == refusal(1, `standard input:5: unknown line "L99"`)

    write_file("lines.csv", [0xff])
    expect run_command("{town} reports.csv") == refusal(1, "lines.csv: isn't UTF-8")

    write_file("equipment.csv", example_equipment + "POLE-1,CAB-QUAY\n")
    expect run_command("{town} reports.csv")
      == refusal(1, `equipment.csv:9: equipment "POLE-1" is listed twice`)
  })
}

test "from untidy files, the JSON and the text both say what the model does" (seed: u64)
    with scenarios {
  var rng = random.new(seed)
  export = Export.of(
    if each(false, true) { Town.random_traced(edit rng) } else { Town.random(edit rng) },
    edit rng,
  )
  with_example(() => {
    write_file("equipment.csv", Export.equipment_csv(edit rng))
    write_file("lines.csv", export.lines_csv(edit rng))
    write_file("reports.csv", export.reports_csv(edit rng))
    command = "{town} reports.csv {export.options()}"

    as_json = run_command("{command} --json")
    expect as_json.exit_code == 0 and as_json.stderr == ""
    document = json.decode_strict<Document>(as_json.stdout)
    export.expect_findings(document)

    as_text = run_command(command)
    expect as_text.exit_code == 0 and as_text.stderr == ""
    expect as_text.stdout.lines().map(line => line.words().list().join(" ")) == document.lines()
  })
}

test "with --skip-copies, a town prints the same with any copies or none" (seed: u64)
    with scenarios {
  var rng = random.new(seed)
  export = Export.of(
    if each(false, true) { Town.random_traced(edit rng) } else { Town.random(edit rng) },
    edit rng,
  )
  with_example(() => {
    write_file("equipment.csv", Export.equipment_csv(edit rng))
    write_file("lines.csv", export.lines_csv(edit rng))
    reports = export.reports_csv(edit rng)
    with_copies = export.reports_csv(edit rng, max_copies: 3)
    for format in ["", "--json"] {
      command = "{town} {export.options()} {format}"
      usual = run_command(command, input: reports)
      expect usual.exit_code == 0 and usual.stderr == ""
      expect run_command("{command} --skip-copies", input: reports) == usual
      expect run_command("{command} --skip-copies", input: with_copies) == usual
    }
  })
}

fn with_hamlet(reports: Str, scene: fn()) {
  with_example(() => {
    write_file("equipment.csv", "equipment,parent\nEX,\nCAB-A,EX\nCAB-B,EX\n")
    write_file("lines.csv", hamlet.lines)
    write_file("reports.csv", reports)
    scene()
  })
}

fn expect_skipped(reports: Str, options: Str, expected: Str) {
  with_hamlet(reports, () => {
    command = "{town} --skip-copies {options}"
    expect run_command("{command} reports.csv") == CommandResult { stdout: expected }
    expect run_command(command, input: reports) == CommandResult { stdout: expected }
  })
}

test "the reports where two exports overlap are listed and counted once" with scenarios {
  reports = """
    report,time,line
    R1,2027-01-08T09:02:00Z,L1
    R2,2027-01-08T09:06:00Z,L2
    R3,2027-01-08T09:10:00Z,L5
    R2,2027-01-08T09:06:00Z,L2
    R3,2027-01-08T09:10:00Z,L5
    R4,2027-01-08T09:20:00Z,L3
    R5,2027-01-08T09:41:00Z,L4

    """
  expected = """
    5 reports: 4 in 1 outage, 1 isolated

    Outage 1
      Start      2027-01-08T09:02:00Z
      Area       within 116 m of 50.7267, -3.52578
      Equipment  CAB-A
      4 reports about 4 lines
        R1  2027-01-08T09:02:00Z  L1
        R2  2027-01-08T09:06:00Z  L2
        R4  2027-01-08T09:20:00Z  L3
        R5  2027-01-08T09:41:00Z  L4

    Isolated
        R3  2027-01-08T09:10:00Z  L5

    """
  expect_skipped(reports, "", expected)
}

test "a copy may differ in its spaces, its offset and the columns that are ignored" with scenarios {
  reports = """
    report,time,line,status
    R1,2027-01-08T09:02:00Z,L1,open
    R2,2027-01-08T09:06:00Z,L2,open
    R4,2027-01-08T09:20:00Z,L3,open
     R1 ,2027-01-08T10:02:00+01:00,L1,assigned
    R1,2027-01-08T09:02:00Z,L1,closed

    """
  expected = """
    3 reports: 3 in 1 outage, 0 isolated

    Outage 1
      Start      2027-01-08T09:02:00Z
      Area       within 103 m of 50.72647, -3.52617
      Equipment  CAB-A
      3 reports about 3 lines
        R1  2027-01-08T09:02:00Z  L1
        R2  2027-01-08T09:06:00Z  L2
        R4  2027-01-08T09:20:00Z  L3

    """
  expect_skipped(reports, "", expected)
}

test "rows with different names are never copies, even if only the case differs" with scenarios {
  reports = """
    report,time,line
    R1,2027-01-08T09:02:00Z,L1
    r1,2027-01-08T09:02:00Z,L1
    R9,2027-01-08T09:02:00Z,L1
    R1,2027-01-08T09:02:00Z,L1
    R2,2027-01-08T09:06:00Z,L2
    R2,2027-01-08T09:06:00Z,L2

    """
  expected = """
    4 reports: 0 in 0 outages, 4 isolated

    Isolated
        R1  2027-01-08T09:02:00Z  L1
        R9  2027-01-08T09:02:00Z  L1
        r1  2027-01-08T09:02:00Z  L1
        R2  2027-01-08T09:06:00Z  L2

    """
  expect_skipped(reports, "", expected)
}

test "copies are skipped with --trace and in the JSON" with scenarios {
  reports = """
    report,time,line
    R1,2027-01-08T09:02:00Z,L1
    R2,2027-01-08T09:06:00Z,L2
    R3,2027-01-08T09:10:00Z,L5
    R4,2027-01-08T09:20:00Z,L3
    R6,2027-01-08T11:00:00Z,L4
    R4,2027-01-08T09:20:00Z,L3
    R6,2027-01-08T11:00:00Z,L4

    """
  expected = `{"outages":[{"start":"2027-01-08T09:02:00Z",`
    + `"area":{"latitude":50.7267000,"longitude":-3.5257800,"radius_meters":116},`
    + `"equipment":"CAB-A","subscribers":4,"line_count":4,"reports":[`
    + `{"report":"R1","time":"2027-01-08T09:02:00Z","line":"L1"},`
    + `{"report":"R2","time":"2027-01-08T09:06:00Z","line":"L2"},`
    + `{"report":"R4","time":"2027-01-08T09:20:00Z","line":"L3"},`
    + `{"report":"R6","time":"2027-01-08T11:00:00Z","line":"L4"}]}],`
    + `"isolated":[{"report":"R3","time":"2027-01-08T09:10:00Z","line":"L5"}]}`
    + "\n"
  expect_skipped(reports, "--trace --json", expected)
}

const two_reports = "report,time,line\nR1,2027-01-08T09:02:00Z,L1\nR2,2027-01-08T09:06:00Z,L2\n"
const three_reports = two_reports + "R4,2027-01-08T09:20:00Z,L3\n"

test "without --skip-copies, a copy is refused" with scenarios {
  with_hamlet(three_reports + "R2,2027-01-08T09:06:00Z,L2\n", () => {
    expect run_command("{town} reports.csv")
      == refusal(1, `reports.csv:5: report "R2" is listed twice`)
  })
}

test "--skip-copies doesn't apply to lines or equipment" with scenarios {
  with_hamlet(three_reports, () => {
    command = "{town} reports.csv --skip-copies"
    write_file("lines.csv", hamlet.lines + "L6,50.7132,-3.5196,CAB-B\n")
    expect run_command(command) == refusal(1, `lines.csv:8: line "L6" is listed twice`)

    write_file("equipment.csv", "equipment,parent\nEX,\nEX,\n")
    expect run_command(command) == refusal(1, `equipment.csv:3: equipment "EX" is listed twice`)
  })
}

test "a mistake in a copy stops the run" with scenarios {
  with_hamlet(two_reports + "R1,2027-01-08T09:02:00,L1\n", () => {
    expect run_command("{town} reports.csv --skip-copies") == refusal(
      1,
      `reports.csv:4: time "2027-01-08T09:02:00" isn't a time such as 2027-01-08T09:30:00Z`,
    )
  })
}

// Keeping the first R4 would give an outage in one order, and none in the other.
test "the order of two rows that disagree can't decide whether there's an outage" with scenarios {
  (near, far) = ("R4,2027-01-08T09:20:00Z,L3\n", "R4,2027-01-08T09:20:00Z,L5\n")
  with_hamlet(two_reports + each(near + far, far + near), () => {
    expect run_command("{town} reports.csv --skip-copies")
      == refusal(1, `reports.csv:5: report "R4" is listed twice, with a different time or line`)
  })
}

const stray_quotes = "stray quotes, such as ditto marks, seem to join this row to a later one"

test "two ditto marks can't hide the example's last report" with scenarios {
  rows = example_reports.lines().map(row => match row.cut(',').0 {
    "report" => "{row},note\n"
    "R11" | "R12" => "{row},\"\n"
    else => "{row},\n"
  })

  with_example(() => {
    expect run_command(town, input: rows.join(""))
      == refusal(1, "standard input:12: {stray_quotes}")
  })
}

test "ditto marks are refused in a last column or a middle one, with either line ending"
    with scenarios {
  reports = "report,time,line,note\nR1,2027-01-08T09:02:00Z,L1,no sync\n"
    + "R2,2027-01-08T09:06:00Z,L2,\"\nR3,2027-01-08T09:20:00Z,L3,\"\n"
  lines = "line,street,latitude,longitude,equipment\r\n"
    + "L1,Hill Road,50.7260,-3.5270,CAB-A\r\nL2,Mill Lane,50.7263,-3.5264,CAB-A\r\n"
    + "L3,\",50.7271,-3.5251,CAB-A\r\nL4,\",50.7274,-3.5246,CAB-A\r\n"
  with_hamlet(reports, () => {
    expect run_command("{town} reports.csv") == refusal(1, "reports.csv:3: {stray_quotes}")

    write_file("lines.csv", lines)
    expect run_command(town, input: three_reports) == refusal(1, "lines.csv:4: {stray_quotes}")
  })
}

test "other notes may have several lines, commas and quotes" with scenarios {
  reports = "report,time,line,note\nR1,2027-01-08T09:02:00Z,L1,\"\nno sync, twice\n\"\n"
    + "R2,2027-01-08T09:06:00Z,L2,\"no sync\nthanks,\"\nR3,2027-01-08T09:20:00Z,L3,\"\"\"\"\n"
    + "R4,2027-01-08T09:25:00Z,L4,\", again,\"\n"
  expected = """
    4 reports: 4 in 1 outage, 0 isolated

    Outage 1
      Start      2027-01-08T09:02:00Z
      Area       within 116 m of 50.7267, -3.52578
      Equipment  CAB-A
      4 reports about 4 lines
        R1  2027-01-08T09:02:00Z  L1
        R2  2027-01-08T09:06:00Z  L2
        R3  2027-01-08T09:20:00Z  L3
        R4  2027-01-08T09:25:00Z  L4

    """
  with_hamlet(reports, () => {
    expect run_command("{town} reports.csv") == CommandResult { stdout: expected }
  })
}

test "a no-break space or a byte order mark doesn't make a copy another report" with scenarios {
  name = each("R02\u{a0}", "\u{feff}R02")
  with_example(() => {
    reports = example_reports + "{name},2027-01-08T09:02:00Z,L02\n"
    expect run_command("{town} --skip-copies", input: reports)
      == CommandResult { stdout: example_findings }
  })
}

test "invisible spaces are dropped around any cell, and from the row that's kept" with scenarios {
  reports = "report,time,line\nR1,2027-01-08T09:02:00Z,L1\nR2\u{a0},2027-01-08T09:06:00Z,L2\n"
    + "\u{feff}R1,2027-01-08T09:02:00Z,L1\nR2,2027-01-08T09:06:00Z,L2\n"
    + "R3,2027-01-08T09:20:00Z, \u{a0}L3\u{a0} \n"
  expected = """
    3 reports: 3 in 1 outage, 0 isolated

    Outage 1
      Start      2027-01-08T09:02:00Z
      Area       within 103 m of 50.72647, -3.52617
      Equipment  CAB-A
      3 reports about 3 lines
        R1  2027-01-08T09:02:00Z  L1
        R2  2027-01-08T09:06:00Z  L2
        R3  2027-01-08T09:20:00Z  L3

    """
  expect_skipped(reports, "", expected)
}

// This one is here because the constants are private.
test "the defaults for tracing are the ones in README.md" {
  expect default_agree == 80 and default_hold == 2h
}
