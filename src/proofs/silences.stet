// Why cutting leaves no long silence, and what follows for the reports that have each label.
part of silences

// Each report's label is its own index, or else the label of the one just before, which is recent.
spec fn is_cut(reports: [Report], labels: [Label?], limit: Duration) -> Bool {
  labels.size <= reports.size and every at, label in labels {
    label is some(first)
      and first <= at
      and (first == at
        or (label == labels[at - 1]
          and reports[at].time.micros() - reports[at - 1].time.micros() <= limit.micros()))
  }
}

proof fn cut_is_unbroken(reports: [Report], labels: [Label?], limit: Duration) {
  require is_in_order(reports), is_cut(reports, labels, limit)
  claim has_unbroken_labels(reports, labels, limit)
}

pub proof fn only_times_matter(a: [Report], b: [Report], labels: [Label?], limit: Duration) {
  require a.size == b.size, every at in 0..a.size { a[at].time == b[at].time }
  require has_unbroken_labels(a, labels, limit)
  claim has_unbroken_labels(b, labels, limit)
}

pub proof fn labeled_is_unbroken(reports: [Report], labels: [Label?], limit: Duration) {
  require labels.size == reports.size, has_unbroken_labels(reports, labels, limit)
  claim every label: Label { is_unbroken(labeled(reports, labels, label), limit) }

  prove every label: Label {
    every from: Int {
      not is_silent_after(labeled(reports, labels, label), from, limit.micros())
    }
  } by {
    labeled_members(reports, labels, label)
  }
}

pub proof fn limit_may_grow(reports: [Report], short: Duration, long: Duration) {
  require short <= long
  claim if is_unbroken(reports, short) { is_unbroken(reports, long) }
}
