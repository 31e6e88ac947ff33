// Labels say which reports belong together. A list of them has one for each report.
import ./network { Report, is_in_order, start_in_order }

part proofs/labels

// The index of one of the reports that have it. A report that belongs with no others may have none.
pub type Label = Size

// The reports that have this label, in order.
pub spec fn labeled(reports: [Report], labels: [Label?], label: Label?) -> [Report] {
  last = reports.last() else return []
  earlier = labeled(reports[..reports.size - 1], labels, label)
  if labels.get(reports.size - 1) is some(found) and found == label {
    earlier + [last]
  } else {
    earlier
  }
}

// The reports that have each label. The groups are in the order of their first reports.
pub fn group_by_label(reports: [Report], labels: [Label?]) -> Map<Label?, List<Report>> {
  require labels.size == reports.size
  claim every report: Report {
    result.values().sum(group => group.count_of(report)) == reports.count_of(report)
  }

  claim every label, group in result { group == labeled(reports, labels, label) }
  claim if is_in_order(reports) { start_in_order(result.values()) }

  var groups = Map<Label?, List<Report>>()
  for at, label in labels {
    invariant every report: Report {
      groups.values().sum(group => group.count_of(report)) == reports[..at].count_of(report)
    }

    invariant every key: Label? {
      (groups.get(key) else []) == labeled(reports[..at], labels, key)
    }

    invariant every group in groups.values() {
      not group.is_empty() and reports[..at].has(group[0])
    }

    invariant if is_in_order(reports) { start_in_order(groups.values()) }

    groups.get_or_insert(label, []).push(reports[at])
  }

  groups
}
