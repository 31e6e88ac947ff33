// Why a list of different lines can be counted in place of all the lines.
part of network

proof fn distinct_are_picked(found: [Size], total: Size, is_wanted: fn(Int) -> Bool) {
  require found.all_distinct(line => line), every line in found { line < total }
  require every line in 0..total { found.has(line) == is_wanted(line) }
  claim are_picked(found, total, is_wanted)

  listed = found.map(line => Int(line))
  wanted = range_list(0, total).filter(is_wanted)
  prove every line: Int { listed.has(line) == wanted.has(line) } by {
    prove if 0 <= line < total { range_list(0, total)[line] == line }
  }

  prove every line: Int { listed.count_of(line) == wanted.count_of(line) } by {
    prove wanted.count_of(line) == if wanted.has(line) { 1 } else { 0 }
  }
}

// The same goes for counting just the lines that a piece serves.
pub proof fn served_lines_are_counted(
  network: Network,
  reports: [Report],
  lines: [Size],
  piece: Int,
) {
  require every line in lines { line < network.lines.size }
  require are_picked(lines, network.lines.size, line => is_reported(reports, line))
  claim network.equipment.served_count(piece, lines.map(line => network.lines[line].piece))
    == range_list(0, network.lines.size)
      .count(line => is_reported(reports, line) and serves_line(network, piece, line))

  listed = lines.map(line => Int(line))
  reported = range_list(0, network.lines.size).filter(line => is_reported(reports, line))
  permutation_filter(listed, reported, line => serves_line(network, piece, line))
  prove listed.count(line => serves_line(network, piece, line))
    == reported.count(line => serves_line(network, piece, line))
  prove listed.count(line => serves_line(network, piece, line))
    == lines.count(line => serves_line(network, piece, line))
}
