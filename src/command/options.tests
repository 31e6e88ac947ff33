// The options, their defaults and the help.
import server/scenarios
import /src/main { example, help }

test "each threshold can be set" with scenarios {
  expect example.summary("--radius 60") == "12 reports: 3 in 1 outage, 9 isolated"
  expect example.summary("--window 2h") == "12 reports: 9 in 2 outages, 3 isolated"
  expect example.summary("--min-lines 4") == "12 reports: 5 in 1 outage, 7 isolated"
  expect example.summary("--share 80") == "12 reports: 8 in 2 outages, 4 isolated"
  expect example.summary("--share 80.01") == "12 reports: 3 in 1 outage, 9 isolated"
}

test "the defaults are the ones in README.md" with scenarios {
  (option, value) =
    each(("--radius", "300"), ("--window", "1800s"), ("--min-lines", "3"), ("--share", "2.00"))
  expect help().any(line => line.contains(option) and line.ends_with("({value} by default)"))
}

test "the help gives the defaults for tracing" with scenarios {
  expect help().any(line => line.contains("--agree") and line.contains("(80 by default)"))
  expect help().any(line => line.contains("--hold") and line.contains("(2h by default)"))
}

test "the help gives --skip-copies" with scenarios {
  expect help().any(line => line.contains("--skip-copies"))
}

test "a threshold that makes no sense is refused" with scenarios {
  option = each("--radius=0", "--window=-1s", "--min-lines=1", "--share=101", "--share=-1")
  outcome = example.run(option)
  expect outcome.exit_code == 2 and outcome.stdout == ""
  expect outcome.stderr.contains(option.cut('=').0)
}

test "a bad value for tracing is refused" with scenarios {
  option =
    each("--agree=50", "--agree=101", "--agree=80.5", "--agree=most", "--hold=-1s", "--hold=2")
  outcome = example.run("--trace {option}")
  expect outcome.exit_code == 2 and outcome.stdout == ""
  expect outcome.stderr.contains(option.cut('=').0)
}

test "an option for tracing needs --trace, even at its default" with scenarios {
  outcome = example.run(each("--agree 80", "--hold 2h"))
  expect outcome.exit_code == 2 and outcome.stdout == ""
  expect outcome.stderr.contains("need --trace")
}
