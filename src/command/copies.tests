// Reports that are listed twice, with and without --skip-copies.
import server/scenarios
import /src/main { Files, example, example_findings, hamlet, refusal, success }

fn expect_skipped(files: Files, options: Str, expected: Str) {
  expect files.run("--skip-copies {options}") == success(expected)
  expect files.pipe("--skip-copies {options}") == success(expected)
}

test "the reports where two exports overlap are listed and counted once" with scenarios {
  calls =
    "R1 09:02 L1, R2 09:06 L2, R3 09:10 L5, R2 09:06 L2, R3 09:10 L5, R4 09:20 L3, R5 09:41 L4"
  expected = """
    5 reports: 4 in 1 outage, 1 isolated

    Outage 1
      Start      2027-01-08T09:02:00Z
      Area       within 116 m of 50.7267, -3.52578
      Equipment  CAB-A
      4 reports about 4 lines
        R1  2027-01-08T09:02:00Z  L1
        R2  2027-01-08T09:06:00Z  L2
        R4  2027-01-08T09:20:00Z  L3
        R5  2027-01-08T09:41:00Z  L4

    Isolated
        R3  2027-01-08T09:10:00Z  L5

    """
  expect_skipped(hamlet.with_calls(calls), "", expected)
}

test "a copy may differ in its spaces, its offset and the columns that are ignored" with scenarios {
  reports = """
    report,time,line,status
    R1,2027-01-08T09:02:00Z,L1,open
    R2,2027-01-08T09:06:00Z,L2,open
    R4,2027-01-08T09:20:00Z,L3,open
     R1 ,2027-01-08T10:02:00+01:00,L1,assigned
    R1,2027-01-08T09:02:00Z,L1,closed

    """
  expected = """
    3 reports: 3 in 1 outage, 0 isolated

    Outage 1
      Start      2027-01-08T09:02:00Z
      Area       within 103 m of 50.72647, -3.52617
      Equipment  CAB-A
      3 reports about 3 lines
        R1  2027-01-08T09:02:00Z  L1
        R2  2027-01-08T09:06:00Z  L2
        R4  2027-01-08T09:20:00Z  L3

    """
  expect_skipped(Files { ..hamlet, reports }, "", expected)
}

test "a no-break space or a byte order mark doesn't make a copy another report" with scenarios {
  name = each("R02\u{a0}", "\u{feff}R02")
  reports = example.reports + "{name},2027-01-08T09:02:00Z,L02\n"
  expect_skipped(Files { ..example, reports }, "", example_findings)
}

test "invisible spaces are dropped around any cell, and from the row that's kept" with scenarios {
  reports = "report,time,line\nR1,2027-01-08T09:02:00Z,L1\nR2\u{a0},2027-01-08T09:06:00Z,L2\n"
    + "\u{feff}R1,2027-01-08T09:02:00Z,L1\nR2,2027-01-08T09:06:00Z,L2\n"
    + "R3,2027-01-08T09:20:00Z, \u{a0}L3\u{a0} \n"
  expected = """
    3 reports: 3 in 1 outage, 0 isolated

    Outage 1
      Start      2027-01-08T09:02:00Z
      Area       within 103 m of 50.72647, -3.52617
      Equipment  CAB-A
      3 reports about 3 lines
        R1  2027-01-08T09:02:00Z  L1
        R2  2027-01-08T09:06:00Z  L2
        R3  2027-01-08T09:20:00Z  L3

    """
  expect_skipped(Files { ..hamlet, reports }, "", expected)
}

test "rows with different names are never copies, even if only the case differs" with scenarios {
  calls = "R1 09:02 L1, r1 09:02 L1, R9 09:02 L1, R1 09:02 L1, R2 09:06 L2, R2 09:06 L2"
  expected = """
    4 reports: 0 in 0 outages, 4 isolated

    Isolated
        R1  2027-01-08T09:02:00Z  L1
        R9  2027-01-08T09:02:00Z  L1
        r1  2027-01-08T09:02:00Z  L1
        R2  2027-01-08T09:06:00Z  L2

    """
  expect_skipped(hamlet.with_calls(calls), "", expected)
}

test "copies are skipped with --trace and in the JSON" with scenarios {
  calls =
    "R1 09:02 L1, R2 09:06 L2, R3 09:10 L5, R4 09:20 L3, R6 11:00 L4, R4 09:20 L3, R6 11:00 L4"
  expected = `{"outages":[{"start":"2027-01-08T09:02:00Z",`
    + `"area":{"latitude":50.7267000,"longitude":-3.5257800,"radius_meters":116},`
    + `"equipment":"CAB-A","subscribers":4,"line_count":4,"reports":[`
    + `{"report":"R1","time":"2027-01-08T09:02:00Z","line":"L1"},`
    + `{"report":"R2","time":"2027-01-08T09:06:00Z","line":"L2"},`
    + `{"report":"R4","time":"2027-01-08T09:20:00Z","line":"L3"},`
    + `{"report":"R6","time":"2027-01-08T11:00:00Z","line":"L4"}]}],`
    + `"isolated":[{"report":"R3","time":"2027-01-08T09:10:00Z","line":"L5"}]}`
    + "\n"
  expect_skipped(hamlet.with_calls(calls), "--trace --json", expected)
}

test "without --skip-copies, a copy is refused" with scenarios {
  expect hamlet.with_calls("R1 09:02 L1, R2 09:06 L2, R4 09:20 L3, R2 09:06 L2").run()
    == refusal(1, `reports.csv:5: report "R2" is listed twice`)
}

test "--skip-copies doesn't apply to lines or equipment" with scenarios {
  files = hamlet.plus_lines("L6,50.7132,-3.5196,CAB-B\n")
    .with_calls("R1 09:02 L1, R2 09:06 L2, R4 09:20 L3")
  expect files.run("--skip-copies") == refusal(1, `lines.csv:8: line "L6" is listed twice`)
  expect Files { ..files, equipment: "equipment,parent\nEX,\nEX,\n" }.run("--skip-copies")
    == refusal(1, `equipment.csv:3: equipment "EX" is listed twice`)
}

test "a mistake in a copy stops the run" with scenarios {
  reports = hamlet.with_calls("R1 09:02 L1, R2 09:06 L2").reports + "R1,2027-01-08T09:02:00,L1\n"
  expect Files { ..hamlet, reports }.run("--skip-copies") == refusal(
    1,
    `reports.csv:4: time "2027-01-08T09:02:00" isn't a time such as 2027-01-08T09:30:00Z`,
  )
}

// Keeping the first R4 would give an outage in one order, and none in the other.
test "the order of two rows that disagree can't decide whether there's an outage" with scenarios {
  disagreeing = each("R4 09:20 L3, R4 09:20 L5", "R4 09:20 L5, R4 09:20 L3")
  expect hamlet.with_calls("R1 09:02 L1, R2 09:06 L2, {disagreeing}").run("--skip-copies")
    == refusal(1, `reports.csv:5: report "R4" is listed twice, with a different time or line`)
}
