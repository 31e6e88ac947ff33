// How reports are grouped by place and time, without --trace.
import server/scenarios
import /src/main { Files, hamlet, success }

test "times with any offsets, in any order, are grouped as the moments that they are"
    with scenarios {
  lines = """
    line,latitude,longitude,equipment
    A1,50.7260,-3.5270,CAB-A
    A2,50.7263,-3.5264,CAB-A
    B1,50.7271,-3.5251,CAB-B
    M1,50.7274,-3.5246,MAST

    """
  reports = """
    report,time,line
    R7,2027-01-08T16:10:00+01:00,M1
    R6,2027-01-08T09:35:00-05:30,A2
    R5,2027-01-08T15:00:00Z,A1
    R4,2027-01-08T13:00:00+01:00,A1
    R3,2027-01-08T03:40:00-05:30,B1
    R2,2027-01-08T09:05:00Z,A2
    R1,2027-01-08T10:00:00+01:00,A1

    """
  expected = `{"outages":[{"start":"2027-01-08T09:00:00Z",`
    + `"area":{"latitude":50.7264700,"longitude":-3.5261700,"radius_meters":103},`
    + `"equipment":"EX","line_count":3,"reports":[`
    + `{"report":"R1","time":"2027-01-08T09:00:00Z","line":"A1"},`
    + `{"report":"R2","time":"2027-01-08T09:05:00Z","line":"A2"},`
    + `{"report":"R3","time":"2027-01-08T09:10:00Z","line":"B1"}]},`
    + `{"start":"2027-01-08T15:00:00Z",`
    + `"area":{"latitude":50.7265700,"longitude":-3.5260000,"radius_meters":136},`
    + `"equipment":null,"line_count":3,"reports":[`
    + `{"report":"R5","time":"2027-01-08T15:00:00Z","line":"A1"},`
    + `{"report":"R6","time":"2027-01-08T15:05:00Z","line":"A2"},`
    + `{"report":"R7","time":"2027-01-08T15:10:00Z","line":"M1"}]}],`
    + `"isolated":[{"report":"R4","time":"2027-01-08T12:00:00Z","line":"A1"}]}`
    + "\n"
  expect Files { ..hamlet, lines, reports }.pipe("--json") == success(expected)
}

test "a report between two outages joins the nearer, and doesn't merge them" with scenarios {
  lines = """
    line,latitude,longitude,equipment
    A1,50.6999,-3.5200,CAB-A
    A2,50.7001,-3.5200,CAB-A
    A3,50.7002,-3.5200,CAB-A
    A4,50.7006,-3.5200,CAB-A
    B1,50.7014,-3.5200,CAB-B
    B2,50.7021,-3.5200,CAB-B
    B3,50.7025,-3.5200,CAB-B
    B4,50.7026,-3.5200,CAB-B
    B5,50.7027,-3.5200,CAB-B

    """
  calls = "R01 09:00 A1, R02 09:01 A2, R03 09:02 A3, R04 09:03 A4, R05 09:04 B1, R06 09:05 B2, "
    + "R07 09:06 B3, R08 09:07 B4, R09 09:08 B5, R10 09:13 A1, R11 09:30 B5"
  expected = """
    11 reports: 10 in 2 outages, 1 isolated

    Outage 1
      Start      2027-01-08T09:00:00Z
      Area       within 45 m of 50.7002, -3.52
      Equipment  CAB-A
      5 reports about 4 lines
        R01  2027-01-08T09:00:00Z  A1
        R02  2027-01-08T09:01:00Z  A2
        R03  2027-01-08T09:02:00Z  A3
        R04  2027-01-08T09:03:00Z  A4
        R10  2027-01-08T09:13:00Z  A1

    Outage 2
      Start      2027-01-08T09:04:00Z
      Area       within 96 m of 50.70226, -3.52
      Equipment  CAB-B
      5 reports about 5 lines
        R05  2027-01-08T09:04:00Z  B1
        R06  2027-01-08T09:05:00Z  B2
        R07  2027-01-08T09:06:00Z  B3
        R08  2027-01-08T09:07:00Z  B4
        R09  2027-01-08T09:08:00Z  B5

    Isolated
        R11  2027-01-08T09:30:00Z  B5

    """
  expect Files { ..hamlet, lines }.with_calls(calls).run("--radius 100 --window 10m --min-lines 4")
    == success(expected)
}

test "three lines are a quarter of 12 subscribers, but not of 13, however often they call"
    with scenarios {
  var lines = "line,latitude,longitude,equipment\n"
  for n in 1..=12 { lines += "A{n},50.7{n.zero_pad(3)},-3.5200,CAB-A\n" }
  for n in 1..=13 { lines += "B{n},50.8{n.zero_pad(3)},-3.5200,CAB-B\n" }

  calls =
    "R1 09:00 A1, R2 09:00 B1, R3 09:05 A2, R4 09:05 B2, R5 09:10 A3, R6 09:10 B3, R7 09:15 B3"
  expected = """
    7 reports: 3 in 1 outage, 4 isolated

    Outage 1
      Start      2027-01-08T09:00:00Z
      Area       within 12 m of 50.7002, -3.52
      Equipment  CAB-A
      3 reports about 3 lines
        R1  2027-01-08T09:00:00Z  A1
        R3  2027-01-08T09:05:00Z  A2
        R5  2027-01-08T09:10:00Z  A3

    Isolated
        R2  2027-01-08T09:00:00Z  B1
        R4  2027-01-08T09:05:00Z  B2
        R6  2027-01-08T09:10:00Z  B3
        R7  2027-01-08T09:15:00Z  B3

    """
  expect Files { ..hamlet, lines }.with_calls(calls).run("--share 25") == success(expected)
}

test "an outage can cross the 180th meridian, in files whose columns are in any order"
    with scenarios {
  equipment = """
    Parent,EQUIPMENT
    EX,"Wharf, East"
    ,EX

    """
  lines = """
    Equipment,Longitude,street,Latitude,Line
    "Wharf, East",179.9995,Quay,-16.8,T1
    "Wharf, East",-179.9995,Quay,-16.8,T2
    "Wharf, East",-179.9985,Quay,-16.8,T3

    """
  reports = """
    Line,Report,Time
    T3,R9,2027-01-08T21:05:00+12:00
    T1,R10,2027-01-08T21:05:00+12:00
    T2,R1,2027-01-08T21:00:00+12:00

    """
  expected = """
    3 reports: 3 in 1 outage, 0 isolated

    Outage 1
      Start      2027-01-08T09:00:00Z
      Area       within 107 m of -16.8, -179.9995
      Equipment  Wharf, East
      3 reports about 3 lines
        R1   2027-01-08T09:00:00Z  T2
        R10  2027-01-08T09:05:00Z  T1
        R9   2027-01-08T09:05:00Z  T3

    """
  expect Files { equipment, lines, reports }.run() == success(expected)
}
