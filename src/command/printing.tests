// What the text and the JSON look like.
import server/scenarios { start_command }
import /src/main { Files, example, example_findings, network_options, success }

// Moves one of the example's lines to another network.
fn with_l07_on_a_mast(files: Files) -> Files {
  lines = files.lines.replace("-3.5305,POLE-3", "-3.5305,MAST")
  Files { ..files, lines }.plus_equipment("MAST,\n")
}

test "a quiet day" with scenarios {
  expect Files { ..example, reports: "report,time,line\n" }.pipe(each("", "--trace"))
    == success("0 reports: 0 in 0 outages, 0 isolated\n")
}

test "no equipment is named if one line is on another network" with scenarios {
  equipment = example.equipment.replace("POLE-2,CAB-HILL", "POLE-2,")
  expect Files { ..example, equipment }.run().stdout
    == example_findings.replace("CAB-HILL", "(none serves every line)")
}

test "the findings as JSON" with scenarios {
  reports = "report,time,line\na,2027-01-08T09:00:00Z,L06\nb,2027-01-08T10:01:00.5+01:00,L07\n"
    + "c,2027-01-08T09:02:00Z,L09\n"
  expected = `{"outages":[{"start":"2027-01-08T09:00:00Z",`
    + `"area":{"latitude":50.7181000,"longitude":-3.5307500,"radius_meters":21},`
    + `"equipment":"POLE-3","line_count":2,"reports":[`
    + `{"report":"a","time":"2027-01-08T09:00:00Z","line":"L06"},`
    + `{"report":"b","time":"2027-01-08T09:01:00.5Z","line":"L07"}]}],`
    + `"isolated":[{"report":"c","time":"2027-01-08T09:02:00Z","line":"L09"}]}`
    + "\n"
  files = Files { ..example, reports }
  expect files.run("--json --min-lines 2") == success(expected)
  expect with_l07_on_a_mast(files).run("--json --min-lines 2").stdout
    == expected.replace(`"POLE-3"`, "null")
}

test "--trace says how many subscribers the equipment serves, if any is named" with scenarios {
  files = example.with_calls("a 09:00 L06, b 09:01 L07")
  options = "--trace --min-lines 2"

  crowded = files.plus_lines(List.filled_by(1021, n => "M{n},0,0,POLE-3\n").join(""))
  expect crowded.run(options).stdout
    .contains("  Equipment  POLE-3\n  Serves     1,024 subscribers\n  2 reports")
  expect crowded.run("{options} --json").stdout
    .contains(`"equipment":"POLE-3","subscribers":1024,"line_count":2`)

  divided = with_l07_on_a_mast(files)
  expect divided.run(options).stdout.contains("  Equipment  (none serves every line)\n  2 reports")
  expect divided.run("{options} --json").stdout
    .contains(`"equipment":null,"subscribers":null,"line_count":2`)
}

test "names can't send control characters to the terminal" with scenarios {
  files = Files {
    equipment: example.equipment.replace("CAB-", "CAB\u{1b}"),
    lines: example.lines,
    reports: example.reports.replace("R", "\u{1b}"),
  }

  expect files.run().stdout
    == example_findings.replace("CAB-", "CAB\u{fffd}").replace("R", "\u{fffd}")
}

test "a name can't forge a row or a heading, and none of its characters is dropped" with scenarios {
  reports = "report,time,line\na\u{feff}b,2027-01-08T09:00:00Z,L01\na,2027-01-08T09:01:00.25Z,L01\n"
    + "a\u{200e},2027-01-08T09:02:00Z,L01\n\"a\nOutage 1\",2027-01-08T09:03:00Z,L01\n"
    + "故障,2027-01-08T09:04:00Z,L01\n"
  expected = "5 reports: 0 in 0 outages, 5 isolated\n\nIsolated\n"
    + "    a\u{feff}b          2027-01-08T09:00:00Z     L01\n"
    + "    a           2027-01-08T09:01:00.25Z  L01\n"
    + "    a\u{fffd}          2027-01-08T09:02:00Z     L01\n"
    + "    a\u{fffd}Outage 1  2027-01-08T09:03:00Z     L01\n"
    + "    故障        2027-01-08T09:04:00Z     L01\n"
  expect Files { ..example, reports }.run() == success(expected)
}

test "one very long name doesn't stretch the other rows" with scenarios {
  long = "x".repeat(200)
  calls = "{long} 09:00 L01, a 09:01 L01, bcd 09:02 L01"
  expected = "3 reports: 0 in 0 outages, 3 isolated\n\nIsolated\n"
    + "    {long}  2027-01-08T09:00:00Z  L01\n"
    + "    a    2027-01-08T09:01:00Z  L01\n"
    + "    bcd  2027-01-08T09:02:00Z  L01\n"
  expect example.with_calls(calls).run() == success(expected)
}

test "a reader that goes away ends the tool with 141" with scenarios {
  example.on_machine(() => {
    process = start_command("{network_options} reports.csv")
    process.close_output()
    expect process.wait_for_exit(1m) == 141
  })
}
