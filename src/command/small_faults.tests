// The second step of --trace: the isolated reports are grouped again on each piece of equipment.
import server/scenarios
import /src/main { success, village }

test "a pole's lines are a crowd among themselves, but two poles' aren't" with scenarios {
  calls = "R07 14:15 B3, R06 14:10 B1, R05 14:05 B2, R04 14:00 B1, R03 09:20 A3, R02 09:10 A2, "
    + "R01 09:00 A1"
  expected = """
    7 reports: 3 in 1 outage, 4 isolated

    Outage 1
      Start      2027-01-08T09:00:00Z
      Area       within 23 m of 50.7202, -3.52
      Equipment  POLE-A1
      Serves     3 subscribers
      3 reports about 3 lines
        R01  2027-01-08T09:00:00Z  A1
        R02  2027-01-08T09:10:00Z  A2
        R03  2027-01-08T09:20:00Z  A3

    Isolated
        R04  2027-01-08T14:00:00Z  B1
        R05  2027-01-08T14:05:00Z  B2
        R06  2027-01-08T14:10:00Z  B1
        R07  2027-01-08T14:15:00Z  B3

    """
  expect village.with_calls(calls).run("--trace --share 50") == success(expected)
}
