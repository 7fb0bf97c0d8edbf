part of sheet

spec fn is_reading(rows: csv.Reader) -> Bool {
  rows.separator_byte() == ','
    and not rows.is_exact()
    and not rows.has_failed()
    and rows.names.size == 0
    and rows.max_cells == system.no_limit
}

spec fn is_rest_csv(rows: csv.Reader) -> Bool {
  csv.is_table(rows.remaining(), ',', system.no_limit)
}

spec fn rows_left(rows: csv.Reader) -> [[[u8]]] {
  sheet_text.filled(csv.table_of(rows.remaining(), ','))
}

// What the reader knows after the first `done` rows.
spec fn has_read_header(all: [[[u8]]], done: Int, header: Header, row_keywords: [Text]) -> Bool {
  size = max(min(done, sheet_text.header_size(all)), 0)
  lines = sheet_text.header_lines(all)[..size]
  (every row in all[..size] { is_header_row(row) })
    and row_keywords == lines.map(line => keyword(line))
    and header.lines() == carried(lines)
}

spec fn has_read_points(all: [[[u8]]], done: Int, points: [Point]) -> Bool {
  start = sheet_text.data_start(all)
  done <= all.size
    and points.size == max(done - start, 0)
    and (every at in start..done { is_point_row(all[at]) })
    and every at, point in points { holds(all[start + at], point) }
}

spec fn unless_empty(row: [[u8]]) -> [[[u8]]] {
  if row.size == 0 { [] } else { [row] }
}
