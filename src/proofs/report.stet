// Shows that the rows for the covered positions of the index have just the covered places.
part of report

proof fn index_has_covered_places(report: Report, rows: [List<Text>], size: Int) {
  require 0 <= size <= report.impact.index.size

  spec positions = range_list(0, size).filter(position => report.covers_position(position))

  require rows.size == positions.size,
    every at, row in rows { report.is_index_row(row, positions[at]) }
  decreases size

  claim places_in_index(rows) == report.covered_among(report.impact.indexed()[..size])

  if size > 0 {
    earlier = rows[..rows.size - Int(report.covers_position(size - 1))]
    index_has_covered_places(report, earlier, size - 1)
  }
}
