// Where the input comes from, and what's said about a mistake in it.
import server/scenarios { run_command, write_file }
import /src/main { Files, example, example_findings, hamlet, network_options, refusal, success }

test "the example, from a file or from standard input" with scenarios {
  expect example.run() == success(example_findings)
  expect example.pipe() == success(example_findings)
  expect example.pipe("-") == success(example_findings)
}

test "a file that's missing or isn't UTF-8 is named, and nothing is printed" with scenarios {
  example.on_machine(() => {
    expect run_command("{network_options} absent") == refusal(2, `"absent": no such file or folder`)

    write_file("lines.csv", [0xff])
    expect run_command("{network_options} reports.csv") == refusal(1, "lines.csv: isn't UTF-8")
  })
}

test "a bad row is reported with its file and line, and nothing is printed" with scenarios {
  expect Files { ..example, reports: example.reports.replace("L03", "L99") }.pipe()
    == refusal(1, `standard input:5: unknown line "L99"`)
  expect example.plus_equipment("POLE-1,CAB-QUAY\n").run()
    == refusal(1, `equipment.csv:9: equipment "POLE-1" is listed twice`)
}

test "a ring of equipment is refused" with scenarios {
  expect Files { ..hamlet, equipment: "equipment,parent\nEX,CAB-A\nCAB-A,EX\n" }.run()
    == refusal(1, `equipment.csv:2: equipment "EX" is upstream of itself`)
}

test "a line's name has to match in case" with scenarios {
  expect hamlet.with_calls("R1 09:00 L1, R2 09:05 l1").run()
    == refusal(1, `reports.csv:3: unknown line "l1"`)
}

const stray_quotes = "stray quotes, such as ditto marks, seem to join this row to a later one"

test "two ditto marks can't hide the example's last report" with scenarios {
  rows = example.reports.lines().map(row => match row.cut(',').0 {
    "report" => "{row},note\n"
    "R11" | "R12" => "{row},\"\n"
    else => "{row},\n"
  })

  expect Files { ..example, reports: rows.join("") }.pipe()
    == refusal(1, "standard input:12: {stray_quotes}")
}

test "ditto marks are refused in a last column or a middle one, with either line ending"
    with scenarios {
  reports = "report,time,line,note\nR1,2027-01-08T09:02:00Z,L1,no sync\n"
    + "R2,2027-01-08T09:06:00Z,L2,\"\nR3,2027-01-08T09:20:00Z,L3,\"\n"
  lines = "line,street,latitude,longitude,equipment\r\n"
    + "L1,Hill Road,50.7260,-3.5270,CAB-A\r\nL2,Mill Lane,50.7263,-3.5264,CAB-A\r\n"
    + "L3,\",50.7271,-3.5251,CAB-A\r\nL4,\",50.7274,-3.5246,CAB-A\r\n"
  expect Files { ..hamlet, reports }.run() == refusal(1, "reports.csv:3: {stray_quotes}")
  expect Files { ..hamlet, lines }.with_calls("R1 09:02 L1, R2 09:06 L2, R4 09:20 L3").pipe()
    == refusal(1, "lines.csv:4: {stray_quotes}")
}

test "other notes may have several lines, commas and quotes" with scenarios {
  reports = "report,time,line,note\nR1,2027-01-08T09:02:00Z,L1,\"\nno sync, twice\n\"\n"
    + "R2,2027-01-08T09:06:00Z,L2,\"no sync\nthanks,\"\nR3,2027-01-08T09:20:00Z,L3,\"\"\"\"\n"
    + "R4,2027-01-08T09:25:00Z,L4,\", again,\"\n"
  expected = """
    4 reports: 4 in 1 outage, 0 isolated

    Outage 1
      Start      2027-01-08T09:02:00Z
      Area       within 116 m of 50.7267, -3.52578
      Equipment  CAB-A
      4 reports about 4 lines
        R1  2027-01-08T09:02:00Z  L1
        R2  2027-01-08T09:06:00Z  L2
        R3  2027-01-08T09:20:00Z  L3
        R4  2027-01-08T09:25:00Z  L4

    """
  expect Files { ..hamlet, reports }.run() == success(expected)
}
