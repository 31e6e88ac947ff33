// What the command finds: outages and isolated reports, and what has to be true of them.
import ./geo { Circle }
import ./labels { Label, group_by_label, labeled, labeled_keeps_order }
import ./network { Network, Report, is_in_order, is_reported, serves_all, start_in_order }
import ./silences { is_unbroken }

part proofs/findings

pub data Outage {
  reports: List<Report>,  // In order of time.
  line_count: Size,
  start: Moment,
  area: Circle,
  piece: Size?,  // The nearest equipment that the lines share.
}

// The equipment that's named serves every line. If any other piece does too, it's farther up.
pub spec fn Outage.names_nearest_piece(self, network: Network) -> Bool {
  (if @piece is some(named) { serves_all(network, named, @reports) })
    and every piece in 0..network.equipment.pieces.size {
      if serves_all(network, piece, @reports) {
        @piece is some(named) and network.equipment.serves(piece, named)
      }
    }
}

pub spec fn Outage.starts_at_first_report(self) -> Bool {
  (any report in @reports { report.time == @start })
    and every report in @reports { report.time >= @start }
}

pub spec fn Outage.covers_its_lines(self, network: Network) -> Bool {
  every report in @reports {
    network.lines.get(report.line) is some(line) and @area.covers(line.point)
  }
}

pub spec fn Outage.has_tight_radius(self, network: Network) -> Bool {
  opaque

  any report in @reports {
    network.lines.get(report.line) is some(line) and @area.barely_reaches(line.point)
  }
}

pub spec fn Outage.counts_each_line_once(self, network: Network) -> Bool {
  @line_count == range_list(0, network.lines.size).count(line => is_reported(@reports, line))
}

// Everything that's said about the outage is right for its reports.
pub spec fn Outage.is_accurate(self, network: Network) -> Bool {
  @names_nearest_piece(network)
    and @starts_at_first_report()
    and @covers_its_lines(network)
    and @has_tight_radius(network)
    and @counts_each_line_once(network)
}

// It's about more than one line.
pub spec fn Outage.is_shared(self) -> Bool {
  any a in @reports {
    any b in @reports { a.line != b.line }
  }
}

// All that has to be true of an outage, and so what each step of tracing keeps true.
pub spec fn Outage.is_sound(self, network: Network, max_silence: Duration) -> Bool {
  opaque

  @is_accurate(network)
    and @is_shared()
    and is_in_order(@reports)
    and is_unbroken(@reports, max_silence)
}

pub spec fn are_sound(network: Network, outages: [Outage], max_silence: Duration) -> Bool {
  opaque

  every outage in outages { outage.is_sound(network, max_silence) }
}

pub fn Outage.of(network: Network, take reports: List<Report>) -> Outage {
  require not reports.is_empty(), every report in reports { report.line < network.lines.size }
  claim result.reports == old reports and result.is_accurate(network)

  // Each line is taken once, so that repeat calls don't pull the area toward it.
  lines = network.lines_of(reports)

  Outage {
    line_count: lines.size,
    start: reports.map(report => report.time).min() else panic("there's a report"),
    area: Circle.around(lines.map(line => network.lines[line].point)),
    piece: network.equipment.nearest_common(lines.map(line => network.lines[line].piece)),
    reports,
  }
}

pub data Findings {
  outages: List<Outage>,   // In order of time.
  isolated: List<Report>,  // In order of time.
}

pub spec fn Findings.times_listed(self, report: Report) -> Int {
  @outages.sum(outage => outage.reports.count_of(report)) + @isolated.count_of(report)
}

pub spec fn Findings.are_in_order(self) -> Bool {
  is_in_order(@isolated)
    and start_in_order(@outages.map(outage => outage.reports))
    and every outage in @outages { is_in_order(outage.reports) }
}

// Puts the outages in the order of their first reports, and the isolated reports in order of time.
pub fn Findings.sort(edit self) {
  proved require every outage in @outages {
    not outage.reports.is_empty() and is_in_order(outage.reports)
  }

  claim is_permutation(@outages, old @outages) and is_permutation(@isolated, old @isolated)
  claim @are_in_order()

  @outages.sort_by(outage => outage.reports[0])
  @isolated.sort()
}

// The reports with this label are noise, or all about one line.
pub spec fn is_no_outage(label: Label?, members: [Report]) -> Bool {
  label is none or every report in members { report.line == members[0].line }
}

fn has_several_lines(reports: [Report]) -> Bool {
  reports.any(report => report.line != reports[0].line)
}

// Makes an outage of the reports that have each label, and isolates the rest.
pub fn Findings.of_labels(network: Network, reports: [Report], labels: [Label?]) -> Findings {
  proved require is_in_order(reports)
  claim every report: Report { result.times_listed(report) == reports.count_of(report) }
  claim every outage in result.outages { outage.is_accurate(network) and outage.is_shared() }
  claim every outage in result.outages {
    any label: Label { outage.reports == labeled(reports, labels, label) }
  }

  claim every report in result.isolated {
    any label: Label? {
      labeled(reports, labels, label).has(report)
        and is_no_outage(label, labeled(reports, labels, label))
    }
  }

  claim result.are_in_order()

  groups = group_by_label(reports, labels).entry_list()
  var findings = Findings { outages: [], isolated: [] }
  for at, group in groups {
    invariant every report: Report {
      findings.times_listed(report) == groups[..at].sum(done => done.value.count_of(report))
    }

    invariant every outage in findings.outages {
      any done in 0..at { outage.reports == groups[done].value }
    }

    invariant start_in_order(findings.outages.map(outage => outage.reports))

    proof labeled_keeps_order(reports, labels, group.key)

    // A cluster can be left with one line, if the rest of its crowd is nearer to other clusters.
    if group.key is not none and has_several_lines(group.value) {
      findings.outages.push(Outage.of(network, group.value))
    } else {
      findings.isolated.extend(group.value)
    }
  }

  findings.isolated.sort()
  findings
}
