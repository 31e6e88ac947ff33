// Why the findings follow the rules.
part of outages

proof fn labeled_members(reports: [Report], labels: [Label?], label: Label?) {
  require reports.size <= labels.size
  claim every at, report in reports {
    if labels[at] == label { labeled(reports, labels, label).has(report) }
  }

  claim every member in labeled(reports, labels, label) {
    any at, report in reports { report == member and labels[at] == label }
  }

  if reports.size > 0 { labeled_members(reports[..reports.size - 1], labels, label) }
}

spec fn fits_label(region: Region, label: Label?, members: [Report]) -> Bool {
  (if label is not none { is_cluster(region, members) })
    and if is_no_outage(label, members) {
      every report in members { is_alone(region, report) }
    }
}

proof fn label_is_cluster(region: Region, labels: [Label?], label: Label?, members: [Report]) {
  require dbscan.follows_rules(region, labels), members == labeled(region.reports, labels, label)
  claim fits_label(region, label, members)

  labeled_members(region.reports, labels, label)
}

proof fn labeled_keeps_order(reports: [Report], labels: [Label?], label: Label?) {
  require reports.size <= labels.size, is_in_order(reports)
  claim is_in_order(labeled(reports, labels, label))

  if reports.size > 0 {
    labeled_keeps_order(reports[..reports.size - 1], labels, label)
  }
}

pub proof fn labeled_is_unbroken(reports: [Report], labels: [Label?], limit: Duration) {
  require labels.size == reports.size, has_unbroken_labels(reports, labels, limit)
  claim every label: Label { is_unbroken(labeled(reports, labels, label), limit) }

  prove every label: Label {
    every from: Int {
      not is_silent_after(labeled(reports, labels, label), from, limit.micros())
    }
  } by {
    labeled_members(reports, labels, label)
  }
}
