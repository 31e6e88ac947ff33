12 reports: 8 in 2 outages, 4 isolated

Outage 1
  Start      2027-01-08T09:02:00Z
  Area       within 116 m of 50.7267, -3.52578
  Equipment  CAB-HILL
  5 reports about 4 lines
    R02  2027-01-08T09:02:00Z  L02
    R04  2027-01-08T09:06:00Z  L03
    R05  2027-01-08T09:11:00Z  L01
    R07  2027-01-08T09:19:00Z  L02
    R09  2027-01-08T09:41:00Z  L04

Outage 2
  Start      2027-01-08T14:30:00Z
  Area       within 31 m of 50.718, -3.5306
  Equipment  POLE-3
  3 reports about 3 lines
    R10  2027-01-08T14:30:00Z  L07
    R11  2027-01-08T14:38:00Z  L06
    R12  2027-01-08T14:55:00Z  L08

Isolated
    R01  2027-01-08T07:15:00Z  L05
    R03  2027-01-08T09:04:00Z  L09
    R06  2027-01-08T09:12:00Z  L09
    R08  2027-01-08T09:20:00Z  L09
