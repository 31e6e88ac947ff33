// Why the findings follow the rules.
part of outages

spec fn fits_label(region: Region, label: Label?, members: [Report]) -> Bool {
  (if label is not none { is_cluster(region, members) })
    and if is_no_outage(label, members) {
      every report in members { is_alone(region, report) }
    }
}

proof fn label_is_cluster(region: Region, labels: [Label?], label: Label?, members: [Report]) {
  require dbscan.follows_rules(region, labels), members == labeled(region.reports, labels, label)
  claim fits_label(region, label, members)

  labeled_members(region.reports, labels, label)
}
