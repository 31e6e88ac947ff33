// What must never happen to someone who acts on the findings. These don't restate how clusters are
// grown, so they'd catch a mistake in those rules as well as in the code.
import ./findings { Findings }
import ./network { Line, Network, Report }
import ./outages { find }
import ./rules { Region, is_alone, is_cluster, is_crowd }
import ./thresholds { Thresholds }

part proofs/harms

// Too few households can't raise an alarm, however often they call.
pub proof fn a_few_callers_are_no_outage(
  network: Network,
  reports: [Report],
  thresholds: Thresholds,
  callers: [Int],
) {
  require every report in reports {
    report.line < network.lines.size and callers.has(report.line)
  }

  require callers.size < thresholds.min_lines
  claim if find(network, reports, thresholds) returns findings { findings.outages.is_empty() }

  region = Region.of(network.lines, reports, thresholds)
  prove every report: Report { region.lines_reported_near(report) <= callers.size } by {
    only_callers_count(region, report, callers)
  }

  every_outage_has_a_crowd(network, reports, thresholds)
}

// Around one of an outage's own reports, enough different lines called to meet both thresholds.
pub proof fn every_outage_has_a_crowd(network: Network, reports: [Report], thresholds: Thresholds) {
  require every report in reports { report.line < network.lines.size }

  spec region = Region.of(network.lines, reports, thresholds)
  claim if find(network, reports, thresholds) returns findings {
    every outage in findings.outages {
      any report in outage.reports {
        region.lines_reported_near(report) >= thresholds.min_lines
          and region.lines_reported_near(report) * 10_000
            >= region.subscribers_near(report) * thresholds.share.units
      }
    }
  }

  prove every members: List<Report> {
    if is_cluster(region, members) and not members.is_empty() {
      any core in members { region.has_crowd(core) }
    }
  } by {
    cluster_has_a_core(region, members)
  }
}

// When enough lines call close together, they're in one outage, whatever else is reported.
pub proof fn a_burst_is_never_missed(
  network: Network,
  reports: [Report],
  thresholds: Thresholds,
  burst: [Report],
) {
  require every report in reports { report.line < network.lines.size }
  require is_burst(Region.of(network.lines, reports, thresholds), burst)
  claim if find(network, reports, thresholds) returns findings {
    any outage in findings.outages {
      every report in burst { outage.reports.has(report) }
    }
  }

  region = Region.of(network.lines, reports, thresholds)
  prove every report in burst { region.has_crowd(report) } by {
    burst_is_a_crowd(region, burst, report)
  }

  prove every report in burst { region.share_cluster(burst[0], report) } by {
    link_shares_cluster(region, burst[0], report)
  }

  prove burst[1].line != burst[0].line
  prove not is_alone(region, burst[0])
  if find(network, reports, thresholds) returns findings {
    cluster_is_listed(region, findings, burst)
  }
}

// Reports about different lines, all close to each other, and enough for where they are.
spec fn is_burst(region: Region, burst: [Report]) -> Bool {
  burst.all_distinct(report => Int(report.line))
    and burst.size >= region.thresholds.min_lines
    and every a in burst {
      region.reports.has(a)
        and burst.size * 10_000 >= region.subscribers_near(a) * region.thresholds.share.units
        and every b in burst { region.are_neighbors(a, b) }
    }
}

// If some reports are all too far from the rest, in place or in time, no outage has some of each.
pub proof fn no_outage_spans_a_gap(
  network: Network,
  reports: [Report],
  thresholds: Thresholds,
  side: List<Report>,
) {
  require every report in reports { report.line < network.lines.size }
  require stands_apart(Region.of(network.lines, reports, thresholds), side)
  claim if find(network, reports, thresholds) returns findings {
    every outage in findings.outages { is_on_one_side(outage.reports, side) }
  }

  region = Region.of(network.lines, reports, thresholds)
  prove every members: List<Report> {
    if is_cluster(region, members) { is_on_one_side(members, side) }
  } by {
    cluster_stays_on_one_side(region, members, side)
  }
}

spec fn stands_apart(region: Region, side: [Report]) -> Bool {
  every a in region.reports {
    every b in region.reports {
      if side.has(a) != side.has(b) { not region.are_neighbors(a, b) }
    }
  }
}

spec fn is_on_one_side(members: [Report], side: [Report]) -> Bool {
  every a in members {
    every b in members { side.has(a) == side.has(b) }
  }
}

// Where subscribers are denser, it never takes fewer lines to make a crowd.
pub proof fn density_raises_the_bar(
  thresholds: Thresholds,
  lines: Size,
  sparse: Size,
  dense: Size,
) {
  require sparse <= dense
  claim if is_crowd(thresholds, lines, dense) { is_crowd(thresholds, lines, sparse) }
}

// Subscribers who don't call can never turn the same reports into a crowd.
pub proof fn silent_lines_make_no_crowd(
  lines: [Line],
  silent: [Line],
  reports: [Report],
  thresholds: Thresholds,
) {
  require every report in reports { report.line < lines.size }

  spec sparse = Region.of(lines, reports, thresholds)
  spec dense = Region.of(lines + silent, reports, thresholds)
  claim every report in reports {
    if dense.has_crowd(report) { sparse.has_crowd(report) }
  } by {
    more_homes_raise_the_bar(sparse, dense, report)
  }
}
