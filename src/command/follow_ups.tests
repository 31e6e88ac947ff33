// The last step of --trace: an outage takes in later calls about its equipment, from within 100 km.
import server/scenarios
import /src/main { Files, example, hamlet, success, village }

test "an outage takes in what it serves, from its start to the end of the hold" with scenarios {
  calls = "R08 11:15:01 A9, R07 11:15 A3, R06 10:00 B1, R05 09:15 A5, R04 09:10 A4, R03 09:05 A2, "
    + "R02 09:00 A1, R01 08:59 A7"
  expected = """
    8 reports: 5 in 1 outage, 3 isolated

    Outage 1
      Start      2027-01-08T09:00:00Z
      Area       within 45 m of 50.7204, -3.52
      Equipment  CAB-A
      Serves     9 subscribers
      5 reports about 5 lines
        R02  2027-01-08T09:00:00Z  A1
        R03  2027-01-08T09:05:00Z  A2
        R04  2027-01-08T09:10:00Z  A4
        R05  2027-01-08T09:15:00Z  A5
        R07  2027-01-08T11:15:00Z  A3

    Isolated
        R01  2027-01-08T08:59:00Z  A7
        R06  2027-01-08T10:00:00Z  B1
        R08  2027-01-08T11:15:01Z  A9

    """
  expect village.with_calls(calls).run("--trace") == success(expected)
}

test "an outage takes in a later one, but not an earlier one or what follows its span"
    with scenarios {
  calls = "R11 11:00 A7, R10 10:25 A9, R09 10:20 A8, R08 10:15 A7, R07 09:15 A5, R06 09:10 A4, "
    + "R05 09:05 A2, R04 09:00 A1, R03 09:05 A9, R02 08:50 A8, R01 08:40 A7"
  expected = """
    11 reports: 10 in 2 outages, 1 isolated

    Outage 1
      Start      2027-01-08T08:40:00Z
      Area       within 23 m of 50.7402, -3.52
      Equipment  POLE-A3
      Serves     3 subscribers
      3 reports about 3 lines
        R01  2027-01-08T08:40:00Z  A7
        R02  2027-01-08T08:50:00Z  A8
        R03  2027-01-08T09:05:00Z  A9

    Outage 2
      Start      2027-01-08T09:00:00Z
      Area       within 1,280 m of 50.72889, -3.52
      Equipment  CAB-A
      Serves     9 subscribers
      7 reports about 7 lines
        R04  2027-01-08T09:00:00Z  A1
        R05  2027-01-08T09:05:00Z  A2
        R06  2027-01-08T09:10:00Z  A4
        R07  2027-01-08T09:15:00Z  A5
        R08  2027-01-08T10:15:00Z  A7
        R09  2027-01-08T10:20:00Z  A8
        R10  2027-01-08T10:25:00Z  A9

    Isolated
        R11  2027-01-08T11:00:00Z  A7

    """
  expect village.with_calls(calls).run("--trace --hold 60m") == success(expected)
}

test "the hold may be zero, or longer than any calendar" with scenarios {
  files = Files { ..example, reports: example.reports + "R13,9999-12-31T23:59:59Z,L06\n" }
  expect files.summary("--trace --hold 0s") == "13 reports: 8 in 2 outages, 5 isolated"
  expect files.summary("--trace --hold 300000000h") == "13 reports: 9 in 2 outages, 4 isolated"
}

test "an outage takes nothing if too few of its equipment's subscribers called" with scenarios {
  calls = "R08 16:00 A7, R07 15:10 A4, R06 15:05 A2, R05 15:00 A1, R04 10:00 A7, R03 09:10 B1, "
    + "R02 09:05 A4, R01 09:00 A1"
  expected = """
    8 reports: 7 in 2 outages, 1 isolated

    Outage 1
      Start      2027-01-08T09:00:00Z
      Area       within 67 m of 50.7206, -3.52
      Equipment  EX
      Serves     12 subscribers
      3 reports about 3 lines
        R01  2027-01-08T09:00:00Z  A1
        R02  2027-01-08T09:05:00Z  A4
        R03  2027-01-08T09:10:00Z  B1

    Outage 2
      Start      2027-01-08T15:00:00Z
      Area       within 1,646 m of 50.7252, -3.52
      Equipment  CAB-A
      Serves     9 subscribers
      4 reports about 4 lines
        R05  2027-01-08T15:00:00Z  A1
        R06  2027-01-08T15:05:00Z  A2
        R07  2027-01-08T15:10:00Z  A4
        R08  2027-01-08T16:00:00Z  A7

    Isolated
        R04  2027-01-08T10:00:00Z  A7

    """
  expect village.with_calls(calls).run("--trace --share 30") == success(expected)
}

test "an outage takes nothing if it names no equipment" with scenarios {
  calls = "R08 14:30 A7, R07 13:10 A9, R06 13:05 A8, R05 13:00 A7, R04 10:00 A2, R03 09:10 X1, "
    + "R02 09:05 A4, R01 09:00 A1"
  expected = `{"outages":[{"start":"2027-01-08T09:00:00Z",`
    + `"area":{"latitude":50.7208000,"longitude":-3.5200000,"radius_meters":112},`
    + `"equipment":null,"subscribers":null,"line_count":3,"reports":[`
    + `{"report":"R01","time":"2027-01-08T09:00:00Z","line":"A1"},`
    + `{"report":"R02","time":"2027-01-08T09:05:00Z","line":"A4"},`
    + `{"report":"R03","time":"2027-01-08T09:10:00Z","line":"X1"}]},`
    + `{"start":"2027-01-08T13:00:00Z",`
    + `"area":{"latitude":50.7402000,"longitude":-3.5200000,"radius_meters":23},`
    + `"equipment":"POLE-A3","subscribers":3,"line_count":3,"reports":[`
    + `{"report":"R05","time":"2027-01-08T13:00:00Z","line":"A7"},`
    + `{"report":"R06","time":"2027-01-08T13:05:00Z","line":"A8"},`
    + `{"report":"R07","time":"2027-01-08T13:10:00Z","line":"A9"},`
    + `{"report":"R08","time":"2027-01-08T14:30:00Z","line":"A7"}]}],`
    + `"isolated":[`
    + `{"report":"R04","time":"2027-01-08T10:00:00Z","line":"A2"}]}`
    + "\n"
  expect village.with_calls(calls).run("--trace --json") == success(expected)
}

test "a call from a line at 0, 0 doesn't stretch the example's first outage" with scenarios {
  files = example.plus_lines("L11,0,0,POLE-1\n").plus_calls("R13 09:15 L11")
  expect files.run("--trace").stdout.contains("within 116 m of 50.7267")
  expect files.summary("--trace") == "13 reports: 8 in 2 outages, 5 isolated"
}

test "an outage takes in a follow-up from 99 km away, but not from 101" with scenarios {
  files = hamlet.plus_lines("F1,0,0,CAB-A\nF2,51.62,-3.527,CAB-A\nF3,49.82,-3.527,CAB-A\n")
  calls = "R1 09:02 L1, R2 09:06 L2, R3 09:20 L3, R4 09:30 F1, R5 09:40 F2, R6 09:50 F3"
  expected = """
    6 reports: 4 in 1 outage, 2 isolated

    Outage 1
      Start      2027-01-08T09:02:00Z
      Area       within 74,517 m of 50.94985, -3.52637
      Equipment  CAB-A
      Serves     7 subscribers
      4 reports about 4 lines
        R1  2027-01-08T09:02:00Z  L1
        R2  2027-01-08T09:06:00Z  L2
        R3  2027-01-08T09:20:00Z  L3
        R5  2027-01-08T09:40:00Z  F2

    Isolated
        R4  2027-01-08T09:30:00Z  F1
        R6  2027-01-08T09:50:00Z  F3

    """
  expect files.with_calls(calls).run("--trace") == success(expected)
}

test "an outage that's too far away to be taken in has its own turn" with scenarios {
  files = hamlet.plus_lines("Z1,0,0,CAB-A\nZ2,0,0,CAB-A\nZ3,0,0,CAB-A\n")
  calls =
    "R1 09:02 L1, R2 09:06 L2, R3 09:20 L3, R4 09:22 L4, R5 09:26 Z1, R6 09:27 Z2, R7 09:28 Z3"
  expected = """
    7 reports: 7 in 2 outages, 0 isolated

    Outage 1
      Start      2027-01-08T09:02:00Z
      Area       within 116 m of 50.7267, -3.52578
      Equipment  CAB-A
      Serves     7 subscribers
      4 reports about 4 lines
        R1  2027-01-08T09:02:00Z  L1
        R2  2027-01-08T09:06:00Z  L2
        R3  2027-01-08T09:20:00Z  L3
        R4  2027-01-08T09:22:00Z  L4

    Outage 2
      Start      2027-01-08T09:26:00Z
      Area       within 0 m of 0, 0
      Equipment  CAB-A
      Serves     7 subscribers
      3 reports about 3 lines
        R5  2027-01-08T09:26:00Z  Z1
        R6  2027-01-08T09:27:00Z  Z2
        R7  2027-01-08T09:28:00Z  Z3

    """
  expect files.with_calls(calls).run("--trace") == success(expected)
}

test "an outage isn't taken in if just one of its lines is beyond 100 km" with scenarios {
  lines = """
    line,latitude,longitude,equipment
    L1,50.0000,-3.5200,CAB-A
    L2,50.0002,-3.5200,CAB-A
    L3,50.0004,-3.5200,CAB-A
    L4,50.0006,-3.5200,CAB-A
    F1,50.8984,-3.5200,CAB-A
    F2,50.8988,-3.5200,CAB-A
    F3,50.8998,-3.5200,CAB-A

    """
  calls =
    "R1 09:00 L1, R2 09:02 L2, R3 09:04 L3, R4 09:06 L4, R5 09:10 F1, R6 09:12 F2, R7 09:14 F3"
  expected = """
    7 reports: 7 in 2 outages, 0 isolated

    Outage 1
      Start      2027-01-08T09:00:00Z
      Area       within 34 m of 50.0003, -3.52
      Equipment  CAB-A
      Serves     7 subscribers
      4 reports about 4 lines
        R1  2027-01-08T09:00:00Z  L1
        R2  2027-01-08T09:02:00Z  L2
        R3  2027-01-08T09:04:00Z  L3
        R4  2027-01-08T09:06:00Z  L4

    Outage 2
      Start      2027-01-08T09:10:00Z
      Area       within 89 m of 50.899, -3.52
      Equipment  CAB-A
      Serves     7 subscribers
      3 reports about 3 lines
        R5  2027-01-08T09:10:00Z  F1
        R6  2027-01-08T09:12:00Z  F2
        R7  2027-01-08T09:14:00Z  F3

    """
  expect Files { ..hamlet, lines }.with_calls(calls).run("--trace") == success(expected)
}
