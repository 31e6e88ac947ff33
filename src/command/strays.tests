// The first step of --trace: strays leave an outage, and what stays is cut at long silences.
import server/scenarios
import /src/main { Files, hamlet, success, village }

test "a stray leaves, however often it called" with scenarios {
  calls = "R07 09:10 B1, R06 09:08 A5, R05 09:05 A4, R04 09:03 B1, R03 09:02 A2, R02 09:00 A1, "
    + "R01 08:50 B1"
  expected = """
    7 reports: 4 in 1 outage, 3 isolated

    Outage 1
      Start      2027-01-08T09:00:00Z
      Area       within 45 m of 50.7204, -3.52
      Equipment  CAB-A
      Serves     9 subscribers
      4 reports about 4 lines
        R02  2027-01-08T09:00:00Z  A1
        R03  2027-01-08T09:02:00Z  A2
        R05  2027-01-08T09:05:00Z  A4
        R06  2027-01-08T09:08:00Z  A5

    Isolated
        R01  2027-01-08T08:50:00Z  B1
        R04  2027-01-08T09:03:00Z  B1
        R07  2027-01-08T09:10:00Z  B1

    """
  expect village.with_calls(calls).run("--trace") == success(expected)
}

test "strays can form an outage, which has strays of its own" with scenarios {
  calls = "R09 09:08 X1, R08 09:07 A6, R07 09:06 B3, R06 09:05 A5, R05 09:04 B2, R04 09:03 A4, "
    + "R03 09:02 A2, R02 09:01 B1, R01 09:00 A1"
  expected = """
    9 reports: 8 in 2 outages, 1 isolated

    Outage 1
      Start      2027-01-08T09:00:00Z
      Area       within 58 m of 50.72052, -3.52
      Equipment  CAB-A
      Serves     9 subscribers
      5 reports about 5 lines
        R01  2027-01-08T09:00:00Z  A1
        R03  2027-01-08T09:02:00Z  A2
        R04  2027-01-08T09:03:00Z  A4
        R06  2027-01-08T09:05:00Z  A5
        R08  2027-01-08T09:07:00Z  A6

    Outage 2
      Start      2027-01-08T09:01:00Z
      Area       within 23 m of 50.7214, -3.52
      Equipment  CAB-B
      Serves     3 subscribers
      3 reports about 3 lines
        R02  2027-01-08T09:01:00Z  B1
        R05  2027-01-08T09:04:00Z  B2
        R07  2027-01-08T09:06:00Z  B3

    Isolated
        R09  2027-01-08T09:08:00Z  X1

    """
  expect village.with_calls(calls).run("--trace --agree 55") == success(expected)
}

// Two cabinets whose lines are all neighbors, so that calls about one can link faults on the other.
const next_door = Files {
  ..hamlet,
  lines: """
    line,latitude,longitude,equipment
    A1,50.7261,-3.5270,CAB-A
    A2,50.7262,-3.5270,CAB-A
    A3,50.7263,-3.5270,CAB-A
    A4,50.7264,-3.5270,CAB-A
    A5,50.7265,-3.5270,CAB-A
    A6,50.7266,-3.5270,CAB-A
    A7,50.7267,-3.5270,CAB-A
    B1,50.7261,-3.5260,CAB-B
    B2,50.7262,-3.5260,CAB-B
    B3,50.7263,-3.5260,CAB-B

    """,
}

test "two faults that only strays linked are two outages" with scenarios {
  calls = "R01 09:00 A1, R02 09:00 A2, R03 09:00 A3, R04 09:20 B1, R05 09:40 B2, R06 10:00 B3, "
    + "R07 10:20 B1, R08 10:40 A4, R09 10:40 A5, R10 10:40 A6"
  expected = """
    10 reports: 10 in 3 outages, 0 isolated

    Outage 1
      Start      2027-01-08T09:00:00Z
      Area       within 12 m of 50.7262, -3.527
      Equipment  CAB-A
      Serves     7 subscribers
      3 reports about 3 lines
        R01  2027-01-08T09:00:00Z  A1
        R02  2027-01-08T09:00:00Z  A2
        R03  2027-01-08T09:00:00Z  A3

    Outage 2
      Start      2027-01-08T09:20:00Z
      Area       within 12 m of 50.7262, -3.526
      Equipment  CAB-B
      Serves     3 subscribers
      4 reports about 3 lines
        R04  2027-01-08T09:20:00Z  B1
        R05  2027-01-08T09:40:00Z  B2
        R06  2027-01-08T10:00:00Z  B3
        R07  2027-01-08T10:20:00Z  B1

    Outage 3
      Start      2027-01-08T10:40:00Z
      Area       within 12 m of 50.7265, -3.527
      Equipment  CAB-A
      Serves     7 subscribers
      3 reports about 3 lines
        R08  2027-01-08T10:40:00Z  A4
        R09  2027-01-08T10:40:00Z  A5
        R10  2027-01-08T10:40:00Z  A6

    """
  expect next_door.with_calls(calls).run("--trace --agree 60 --hold 1h") == success(expected)
}

test "a silence cuts off a lone line, unless it's no longer than the hold" with scenarios {
  calls = "R01 09:00 A7, R02 09:20 B1, R03 09:40 B2, R04 10:00 B3, R05 10:20 A1, R06 10:20 A2, "
    + "R07 10:20 A3, R08 10:40 B2, R09 11:00 B3, R10 11:20 A4, R11 11:20 A5, R12 11:20 A6"
  expected = """
    12 reports: 11 in 2 outages, 1 isolated

    Outage 1
      Start      2027-01-08T09:20:00Z
      Area       within 12 m of 50.7262, -3.526
      Equipment  CAB-B
      Serves     3 subscribers
      5 reports about 3 lines
        R02  2027-01-08T09:20:00Z  B1
        R03  2027-01-08T09:40:00Z  B2
        R04  2027-01-08T10:00:00Z  B3
        R08  2027-01-08T10:40:00Z  B2
        R09  2027-01-08T11:00:00Z  B3

    Outage 2
      Start      2027-01-08T10:20:00Z
      Area       within 28 m of 50.72635, -3.527
      Equipment  CAB-A
      Serves     7 subscribers
      6 reports about 6 lines
        R05  2027-01-08T10:20:00Z  A1
        R06  2027-01-08T10:20:00Z  A2
        R07  2027-01-08T10:20:00Z  A3
        R10  2027-01-08T11:20:00Z  A4
        R11  2027-01-08T11:20:00Z  A5
        R12  2027-01-08T11:20:00Z  A6

    Isolated
        R01  2027-01-08T09:00:00Z  A7

    """
  expect next_door.with_calls(calls).run("--trace --agree 60 --hold 1h") == success(expected)
}

test "calls from next door every 20 minutes don't join faults at 9:00 and 15:00" with scenarios {
  var lines = "line,latitude,longitude,equipment\n", calls = List<Text>()
  for n in 0..100 {
    lines += "A{n},50.726,-3.527,CAB-A\n"
    calls.push("R{n} {["09", "15"][n / 50]}:00 A{n}")
  }

  for n in 1..18 {
    lines += "B{n},50.726,-3.526,CAB-B\n"
    calls.push("S{n} {(9 + n / 3).zero_pad(2)}:{(n % 3 * 20).zero_pad(2)} B{n}")
  }

  files = Files { ..hamlet, lines }.with_calls(calls.join(", "))
  expect files.summary() == "117 reports: 117 in 1 outage, 0 isolated"

  // The third is the calls from next door.
  expect files.summary("--trace") == "117 reports: 117 in 3 outages, 0 isolated"
}
