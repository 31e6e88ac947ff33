// DBSCAN. Core reports that are neighbors grow into one cluster. Any other report joins the cluster
// of its nearest core neighbor, or is noise if it has none.
import ./crowds { Neighborhoods }
import ./labels { Label }
import ./rules { Region }
import ./silences { has_unbroken_labels, is_bridged }

part proofs/dbscan

spec fn are_linked(nearby: Neighborhoods, a: Int, b: Int) -> Bool {
  nearby.are_neighbors(a, b) and nearby.is_core(a) and nearby.is_core(b)
}

spec fn are_chained(nearby: Neighborhoods, a: Int, b: Int) -> Bool {
  0 <= a < nearby.reports.size
    and 0 <= b < nearby.reports.size
    and nearby.region().are_chained(nearby.reports[a], nearby.reports[b])
}

spec fn is_anchor(nearby: Neighborhoods, at: Int, core: Int) -> Bool {
  0 <= at < nearby.reports.size
    and 0 <= core < nearby.reports.size
    and nearby.region().is_anchor(nearby.reports[at], nearby.reports[core])
}

// Reports that are linked have the same value in `groups`.
spec fn keeps_links<T: Exact>(nearby: Neighborhoods, groups: [T]) -> Bool {
  every a in 0..groups.size {
    every b in 0..groups.size {
      if are_linked(nearby, a, b) { groups[a] == groups[b] }
    }
  }
}

// Only core reports have labels, and each is chained to the core report that its label names.
spec fn are_earned(nearby: Neighborhoods, labels: [Label?]) -> Bool {
  labels.size == nearby.reports.size and every at in 0..labels.size {
    if labels[at] is some(seed) {
      nearby.is_core(seed)
        and labels[seed] == seed
        and nearby.is_core(at)
        and are_chained(nearby, seed, at)
    }
  }
}

spec fn marks_cores(nearby: Neighborhoods, is_core: [Bool]) -> Bool {
  is_core.size == nearby.reports.size
    and every at in 0..is_core.size { is_core[at] == nearby.is_core(at) }
}

// Gives the seed's label to every core report that's chained to it.
fn grow(nearby: Neighborhoods, is_core: [Bool], edit labels: List<Label?>, seed: Size) {
  proved require marks_cores(nearby, is_core),
    are_earned(nearby, labels),
    keeps_links(nearby, labels)
  proved require seed < labels.size and is_core[seed] and labels[seed] is none
  claim are_earned(nearby, labels) and keeps_links(nearby, labels)
  claim every at in 0..labels.size {
    if at == seed or (old labels)[at] is not none { labels[at] is not none }
  }

  labels[seed] = seed
  var pending: List<Size> = [seed]
  while pending.pop() is some(current) {
    invariant is_growing(nearby, old labels, labels, seed, pending)
    invariant is_finished_except(nearby, labels, seed, pending, -1)

    neighbors = nearby.neighbors(current)
    for done, next in neighbors {
      invariant is_growing(nearby, old labels, labels, seed, pending) and labels[current] == seed
      invariant is_finished_except(nearby, labels, seed, pending, current)
      invariant every other in neighbors[..done] {
        if is_core[other] { labels[other] is not none }
      }

      if is_core[next] and labels[next] is none {
        proof chain_grows(nearby, seed, current, next)
        labels[next] = seed
        pending.push(next)
      }
    }
  }
}

// The only change since `before` is that the seed, the pending reports and perhaps others have been
// given the seed's label.
spec fn is_growing(
  nearby: Neighborhoods,
  before: [Label?],
  labels: [Label?],
  seed: Size,
  pending: [Size],
) -> Bool {
  are_earned(nearby, labels)
    and labels.size == before.size
    and seed < labels.size
    and labels[seed] == seed
    and (every at in pending { at < labels.size and labels[at] == seed })
    and every at in 0..labels.size {
      labels[at] == before[at] or (before[at] is none and labels[at] == seed)
    }
}

// Every link from the seed's cluster leads to a labeled report, apart from those yet to be
// followed.
spec fn is_finished_except(
  nearby: Neighborhoods,
  labels: [Label?],
  seed: Size,
  pending: [Size],
  current: Int,
) -> Bool {
  every a in 0..labels.size {
    every b in 0..labels.size {
      if labels[a] == seed and are_linked(nearby, a, b) and labels[b] is none {
        a == current or any at in pending { at == a }
      }
    }
  }
}

fn label_cores(nearby: Neighborhoods, is_core: [Bool]) -> List<Label?> {
  proved require marks_cores(nearby, is_core)
  claim are_earned(nearby, result) and keeps_links(nearby, result)
  claim every at in 0..result.size {
    if is_core[at] { result[at] is not none }
  }

  var labels: List<Label?> = List.filled(is_core.size, none)
  for seed in 0..is_core.size {
    if is_core[seed] and labels[seed] is none { grow(nearby, is_core, edit labels, seed) }
  }

  labels
}

// The core report whose cluster this report belongs to. Textbook DBSCAN gives a report on the edge
// of two clusters to whichever reaches it first, but here it goes to the nearer.
fn anchor(nearby: Neighborhoods, is_core: [Bool], at: Size) -> Size? {
  proved require marks_cores(nearby, is_core), at < is_core.size
  claim if is_core[at] { result == at }
  claim if result is some(core) { nearby.are_neighbors(at, core) and is_core[core] }
  claim if result is some(core) { is_anchor(nearby, at, core) }
  claim every core in 0..is_core.size {
    if is_core[core] and nearby.are_neighbors(at, core) { result is not none }
  }

  if is_core[at] { return at }
  nearby.nearest(at, nearby.neighbors(at).filter(other => is_core[other]))
}

// Two reports have the same label exactly when the rules put them in one cluster.
pub spec fn follows_rules(region: Region, labels: [Label?]) -> Bool {
  labels.size == region.reports.size and every a in 0..labels.size {
    every b in 0..labels.size {
      (labels[a] is not none and labels[a] == labels[b])
        == region.share_cluster(region.reports[a], region.reports[b])
    }
  }
}

// Returns each report's label, which is the index of its cluster's first core report. Noise has
// none.
pub fn cluster(nearby: Neighborhoods) -> List<Label?> {
  claim follows_rules(nearby.region(), result)

  // The rules only compare labels. This says what they are.
  claim every label in result {
    if label is some(seed) { nearby.is_core(seed) and result[seed] == seed }
  }

  // A report is noise only if no core report is its neighbor. This doesn't rely on the rules'
  // choice of the nearest, so it would catch a choice that left a report with none.
  claim every at in 0..result.size {
    every core in 0..result.size {
      if nearby.is_core(core) and nearby.are_neighbors(at, core) { result[at] is not none }
    }
  }

  // No cluster has a silence that's longer than the window.
  claim has_unbroken_labels(nearby.reports, result, nearby.thresholds.window)

  is_core = List.filled_by(nearby.reports.size, at => nearby.has_crowd(at))
  labels = label_cores(nearby, is_core)
  clusters = List.filled_by(labels.size, at => labels[try anchor(nearby, is_core, at)])
  proof anchors_decide_clusters(nearby, labels, clusters)
  proof clusters_are_unbroken(nearby, clusters)
  clusters
}
