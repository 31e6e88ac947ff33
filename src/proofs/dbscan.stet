// Why DBSCAN's labels follow the rules.
part of dbscan

proof fn chain_grows(nearby: Neighborhoods, seed: Int, end: Int, next: Int) {
  require are_chained(nearby, seed, end), are_linked(nearby, end, next)
  claim are_chained(nearby, seed, next)
}

// The core reports, and no others, are labeled by their chains.
spec fn labels_cores(nearby: Neighborhoods, labels: [Label?]) -> Bool {
  are_earned(nearby, labels) and keeps_links(nearby, labels) and every at in 0..labels.size {
    if nearby.is_core(at) { labels[at] is not none }
  }
}

proof fn labels_match_chains(nearby: Neighborhoods, labels: [Label?], a: Int, b: Int) {
  require labels_cores(nearby, labels), nearby.is_core(a), nearby.is_core(b)
  claim (labels[a] == labels[b]) == are_chained(nearby, a, b)

  // No link leaves the reports that have one label, so no chain does.
  side =
    range_list(0, labels.size).filter(at => labels[at] == labels[a]).map(at => nearby.reports[at])
  prove every at in 0..labels.size { side.has(nearby.reports[at]) == (labels[at] == labels[a]) }
  prove nearby.region().is_cut_off(side)
}

proof fn anchor_is_unique(nearby: Neighborhoods, at: Int, a: Int, b: Int) {
  require is_anchor(nearby, at, a), is_anchor(nearby, at, b)
  claim nearby.reports[a] == nearby.reports[b]
}

// Each report has its anchor's label, or none if it has no anchor.
spec fn copies_anchors(nearby: Neighborhoods, labels: [Label?], clusters: [Label?]) -> Bool {
  clusters.size == labels.size and every at in 0..labels.size {
    (any core in 0..labels.size { is_anchor(nearby, at, core) and clusters[at] == labels[core] })
      or (clusters[at] is none and every core in 0..labels.size { not is_anchor(nearby, at, core) })
  }
}

proof fn anchors_decide_clusters(nearby: Neighborhoods, labels: [Label?], clusters: [Label?]) {
  require labels_cores(nearby, labels), copies_anchors(nearby, labels, clusters)
  claim follows_rules(nearby.region(), clusters)

  prove every a in 0..labels.size {
    every b in 0..labels.size {
      every first in 0..labels.size {
        every second in 0..labels.size {
          if is_anchor(nearby, a, first) and is_anchor(nearby, b, second) {
            labels[first] is not none
              and (labels[first] == labels[second])
                == nearby.region().share_cluster(nearby.reports[a], nearby.reports[b])
          }
        }
      }
    }
  } by {
    labels_match_chains(nearby, labels, first, second)
    anchors_decide_pair(nearby, a, b, first, second)
  }
}

proof fn anchors_decide_pair(nearby: Neighborhoods, a: Int, b: Int, first: Int, second: Int) {
  require is_anchor(nearby, a, first), is_anchor(nearby, b, second)
  claim nearby.region().share_cluster(nearby.reports[a], nearby.reports[b])
    == are_chained(nearby, first, second)

  prove every core in 0..nearby.reports.size {
    if is_anchor(nearby, a, core) { nearby.reports[core] == nearby.reports[first] }
  } by {
    anchor_is_unique(nearby, a, core, first)
  }

  prove every core in 0..nearby.reports.size {
    if is_anchor(nearby, b, core) { nearby.reports[core] == nearby.reports[second] }
  }
}

// Each labeled report is next to a core report with its label, which is chained to the first.
spec fn are_held_together(nearby: Neighborhoods, labels: [Label?]) -> Bool {
  labels.size == nearby.reports.size
    and keeps_links(nearby, labels)
    and every at in 0..labels.size {
      if labels[at] is some(seed) {
        any core in 0..labels.size {
          nearby.are_neighbors(at, core)
            and labels[core] == seed
            and are_chained(nearby, seed, core)
        }
      }
    }
}

proof fn clusters_are_unbroken(nearby: Neighborhoods, labels: [Label?]) {
  require are_held_together(nearby, labels), follows_rules(nearby.region(), labels)
  claim has_unbroken_labels(nearby.reports, labels, nearby.thresholds.window)

  prove every a in 0..labels.size {
    every b in 0..labels.size {
      every from: Int {
        is_bridged(nearby.reports, labels, a, b, from, nearby.thresholds.window.micros())
      }
    }
  } by {
    cluster_is_bridged(nearby, labels, a, b, from)
  }
}

proof fn cluster_is_bridged(nearby: Neighborhoods, labels: [Label?], a: Int, b: Int, from: Int) {
  require are_held_together(nearby, labels), follows_rules(nearby.region(), labels)
  require 0 <= a < labels.size, 0 <= b < labels.size
  claim is_bridged(nearby.reports, labels, a, b, from, nearby.thresholds.window.micros())

  // No link could cross such a silence, so no chain would.
  if not is_bridged(nearby.reports, labels, a, b, from, nearby.thresholds.window.micros()) {
    side = range_list(0, labels.size)
      .filter(at => labels[at] == labels[a] and nearby.reports[at].time.micros() <= from)
      .map(at => nearby.reports[at])
    prove every at in 0..labels.size {
      side.has(nearby.reports[at])
        == (labels[at] == labels[a] and nearby.reports[at].time.micros() <= from)
    }

    prove nearby.region().is_cut_off(side)
  }
}
