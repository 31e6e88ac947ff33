// A silence is the time from one report to the next. An outage never has a long one.
import ./network { Report }

// There are reports up to the moment `from` and after it, but none for the next `limit`. Both are
// in microseconds.
pub spec fn is_silent_after(reports: [Report], from: Int, limit: Int) -> Bool {
  (any report in reports { report.time.micros() <= from })
    and (any report in reports { report.time.micros() > from })
    and every report in reports { not (from < report.time.micros() <= from + limit) }
}

// No silence between these reports is longer than `limit`.
pub spec fn is_unbroken(reports: [Report], limit: Duration) -> Bool {
  opaque

  every from: Int { not is_silent_after(reports, from, limit.micros()) }
}
