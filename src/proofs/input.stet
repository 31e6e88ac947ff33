// Why copies don't change the reports that are read.
part of input

proof fn no_report_is_missing(
  rows_a: [List<List<u8>>],
  a: [Report],
  rows_b: [List<List<u8>>],
  b: [Report],
  lines: [Line],
) {
  require lines.all_distinct(line => line.name)
  require every report in a {
    any row in rows_a { is_report_of(row, report, lines) }
  }

  require every row in rows_a { rows_b.has(row) }
  require every row in rows_b {
    any report in b { is_report_of(row, report, lines) }
  }

  claim every report in a { b.has(report) }
}

proof fn is_listed_once(reports: [Report], report: Report) {
  require reports.all_distinct(each => each.name)
  claim reports.count_of(report) == if reports.has(report) { 1 } else { 0 }

  if not reports.is_empty() { is_listed_once(reports[..reports.size - 1], report) }
}
