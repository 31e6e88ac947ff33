// What holds of the reports that have one label.
part of labels

pub proof fn labeled_members(reports: [Report], labels: [Label?], label: Label?) {
  require reports.size <= labels.size
  claim every at, report in reports {
    if labels[at] == label { labeled(reports, labels, label).has(report) }
  }

  claim every member in labeled(reports, labels, label) {
    any at, report in reports { report == member and labels[at] == label }
  }

  if reports.size > 0 { labeled_members(reports[..reports.size - 1], labels, label) }
}

pub proof fn labeled_keeps_order(reports: [Report], labels: [Label?], label: Label?) {
  require reports.size <= labels.size, is_in_order(reports)
  claim is_in_order(labeled(reports, labels, label))

  if reports.size > 0 {
    labeled_keeps_order(reports[..reports.size - 1], labels, label)
  }
}
