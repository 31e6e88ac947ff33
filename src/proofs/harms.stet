// Why the rules prevent each harm.
part of harms

proof fn only_callers_count(region: Region, report: Report, callers: [Int]) {
  require every other in region.reports { callers.has(other.line) }
  claim region.lines_reported_near(report) <= callers.size

  counted = range_list(0, region.homes.size).filter(line => region.is_reported_near(report, line))
  pigeonhole(counted, line => line, callers)
}

proof fn cluster_has_a_core(region: Region, members: [Report]) {
  require is_cluster(region, members), not members.is_empty()
  claim any core in members { region.has_crowd(core) }

  prove region.share_cluster(members[0], members[0])
  prove every core in region.reports {
    if region.is_anchor(members[0], core) { region.has_crowd(core) and members.has(core) }
  } by {
    prove region.is_anchor(core, core) and region.are_chained(core, core)
  }
}

proof fn burst_is_a_crowd(region: Region, burst: [Report], report: Report) {
  require is_burst(region, burst), burst.has(report)
  claim region.has_crowd(report)

  counted = range_list(0, region.homes.size).filter(line => region.is_reported_near(report, line))
  prove every other in burst { region.is_reported_near(report, other.line) }
  prove every other in burst { counted.has(other.line) } by {
    prove range_list(0, region.homes.size)[other.line] == other.line
  }

  pigeonhole(burst, other => Int(other.line), counted)
}

proof fn link_shares_cluster(region: Region, a: Report, b: Report) {
  require region.reports.has(a), region.reports.has(b), region.are_linked(a, b)
  claim region.share_cluster(a, b)
}

proof fn cluster_is_listed(region: Region, findings: Findings, burst: [Report]) {
  require not burst.is_empty(),
    findings.times_listed(burst[0]) > 0,
    not findings.isolated.has(burst[0])
  require every outage in findings.outages { is_cluster(region, outage.reports) }
  require every report in burst {
    region.reports.has(report) and region.share_cluster(burst[0], report)
  }

  claim any outage in findings.outages {
    every report in burst { outage.reports.has(report) }
  }
}

proof fn cluster_stays_on_one_side(region: Region, members: [Report], side: List<Report>) {
  require is_cluster(region, members), stands_apart(region, side)
  claim is_on_one_side(members, side)

  prove region.is_cut_off(side)
}

proof fn more_homes_raise_the_bar(sparse: Region, dense: Region, report: Report) {
  require sparse.homes.is_prefix_of(dense.homes), report.line < sparse.homes.size
  require sparse.reports == dense.reports, sparse.thresholds == dense.thresholds
  require every other in sparse.reports { other.line < sparse.homes.size }
  claim if dense.has_crowd(report) { sparse.has_crowd(report) }

  range_list_join(0, sparse.homes.size, dense.homes.size)
  prove dense.lines_reported_near(report) == sparse.lines_reported_near(report)
  prove dense.subscribers_near(report) >= sparse.subscribers_near(report)
}
