// A silence is the time from one report to the next. An outage never has a long one.
import ./labels { Label, labeled, labeled_members }
import ./network { Report, is_in_order }

part proofs/silences

// There are reports up to the moment `from` and after it, but none for the next `limit`. Both are
// in microseconds.
pub spec fn is_silent_after(reports: [Report], from: Int, limit: Int) -> Bool {
  (any report in reports { report.time.micros() <= from })
    and (any report in reports { report.time.micros() > from })
    and every report in reports { not (from < report.time.micros() <= from + limit) }
}

// No silence between these reports is longer than `limit`.
pub spec fn is_unbroken(reports: [Report], limit: Duration) -> Bool {
  opaque

  every from: Int { not is_silent_after(reports, from, limit.micros()) }
}

// The same is true of the reports that have each label.
pub spec fn has_unbroken_labels(reports: [Report], labels: [Label?], limit: Duration) -> Bool {
  opaque

  every a in 0..labels.size {
    every b in 0..labels.size {
      every from: Int { is_bridged(reports, labels, a, b, from, limit.micros()) }
    }
  }
}

// If reports `a` and `b` have one label and are on either side of the moment `from`, there's a
// report with that label in the next `limit`.
pub spec fn is_bridged(
  reports: [Report],
  labels: [Label?],
  a: Int,
  b: Int,
  from: Int,
  limit: Int,
) -> Bool {
  labels.size <= reports.size
    and 0 <= a < labels.size
    and 0 <= b < labels.size
    and if labels[a] is not none
        and labels[a] == labels[b]
        and reports[a].time.micros() <= from < reports[b].time.micros() {
          any at in 0..labels.size {
            labels[at] == labels[a] and from < reports[at].time.micros() <= from + limit
          }
        }
}

// Labels the reports, with a new label after each silence that's longer than `limit`.
pub fn cut(reports: [Report], limit: Duration) -> List<Label?> {
  proved require is_in_order(reports)
  claim result.size == reports.size and has_unbroken_labels(reports, result, limit)

  var labels = List<Label?>(), first: Label = 0
  for at, report in reports {
    // Each label is the index of the first report that has it.
    invariant at == 0 or labels[at - 1] == first

    if at > 0 and report.time - reports[at - 1].time > limit { first = at }
    labels.push(first)
  }

  proof cut_is_unbroken(reports, labels, limit)
  labels
}
