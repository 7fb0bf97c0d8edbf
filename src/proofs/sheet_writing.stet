part of sheet

spec fn is_writing(writer: csv.Writer, rows: [List<Text>]) -> Bool {
  writer.separator_byte() == ','
    and not writer.escapes_formulas()
    and (every row in rows { row.size == 2 })
    and csv.is_written_table(writer.pending_text(), rows, ',', false)
}

spec fn with_markers(header: Header, has_start: Bool, has_end: Bool) -> [Entry] {
  header.entries
    + (if has_start { [header.data_start] } else { [] })
    + if has_end { [header.data_end] } else { [] }
}

spec fn entry_row(entry: Entry) -> [[u8]] { [entry.label.bytes, ":" + entry.rest.bytes] }

spec fn point_row(point: Point) -> [[u8]] { [point.energy.text.bytes, point.count.text.bytes] }

spec fn entry_rows(entries: [Entry]) -> [[[u8]]] { entries.map(entry => entry_row(entry)) }

spec fn names_row(unit: Unit?) -> [[u8]] { [energy_name(unit), "count"] }

spec fn all_rows(entries: [Entry], unit: Unit?, points: [Point]) -> [[[u8]]] {
  entry_rows(entries) + [names_row(unit)] + points.map(point => point_row(point))
}

proof fn entry_row_reads_back(entry: Entry) {
  spec row = entry_row(entry)
  claim sheet_text.unpadded(row) == row and row[0].starts_with("#")
  claim is_header_row(row)
    and line_in(row) == entry.bytes()
    and keyword(entry.bytes()) == entry.keyword
}

proof fn point_row_reads_back(point: Point) {
  spec row = point_row(point)
  claim sheet_text.unpadded(row) == row and is_point_row(row) and holds(row, point)

  numeral.is_one_word(point.energy.text)
  numeral.is_one_word(point.count.text)
  header_text.visible_start(row[1])
  prove row[0].trim() == row[0] and row[1].trim() == row[1]
}

proof fn names_row_reads_back(unit: Unit?) {
  spec row = names_row(unit)
  claim sheet_text.unpadded(row) == row and sheet_text.are_column_names(row)
}

proof fn name_states_its_unit(unit: Unit?) {
  claim unit_text.states(energy_name(unit), "eV") == (unit is some(:ev))
  claim unit_text.states(energy_name(unit), "keV") == (unit is some(:kev))
}

proof fn nothing_to_leave_out(rows: [[[u8]]]) {
  require every row in rows { row.size > 0 and sheet_text.unpadded(row) == row }
  claim sheet_text.filled(rows) == rows
}

proof fn all_rows_read_back(entries: [Entry], unit: Unit?, points: [Point]) {
  spec rows = all_rows(entries, unit, points)
  claim sheet_text.filled(rows) == rows
  claim sheet_text.header_size(rows) == entries.size
    and sheet_text.data_start(rows) == entries.size + 1
  claim sheet_text.header_lines(rows) == entries.map(entry => entry.bytes())
  claim every row in rows[..entries.size] { is_header_row(row) }
  claim every row in rows[entries.size + 1..] { is_point_row(row) }
  claim sheet_text.has_points(rows, points)
  claim sheet_text.energy_column_name(rows) == names_row(unit)[0]

  prove every at in 0..entries.size {
    sheet_text.unpadded(rows[at]) == rows[at]
      and rows[at].size == 2
      and rows[at][0].starts_with("#")
      and is_header_row(rows[at])
      and line_in(rows[at]) == entries[at].bytes()
  }

  prove every at in entries.size + 1..rows.size {
    sheet_text.unpadded(rows[at]) == rows[at]
      and is_point_row(rows[at])
      and holds(rows[at], points[at - entries.size - 1])
  } by {
    point_row_reads_back(points[at - entries.size - 1])
  }

  names_row_reads_back(unit)
  nothing_to_leave_out(rows)
}

proof fn markers_are_not_carried(header: Header, has_start: Bool, has_end: Bool) {
  claim carried(with_markers(header, has_start, has_end).map(entry => entry.bytes()))
    == header.lines()

  header.is_all_carried()
  entry_row_reads_back(header.data_start)
  entry_row_reads_back(header.data_end)
}

proof fn markers_stay_in_order(header: Header, has_start: Bool, has_end: Bool, required: Required) {
  spec found =
    with_markers(header, has_start, has_end).map(entry => entry.bytes()).map(line => keyword(line))
  spec all = header_text.keywords(header.lines())
  claim if required.is_in_order(all) { required.is_in_order(found) }

  // The rows are the file's keywords, less any marker that has no row.
  prove every at in 0..found.size {
    found[at] == all[at + Int(at >= header.entries.size and not has_start)]
  }
}

proof fn rows_describe(
  text: [u8],
  spectrum: Spectrum,
  unit: Unit?,
  has_start: Bool,
  has_end: Bool,
) {
  require sheet_text.is_csv(text)
  require csv.table_of(csv.without_bom(text, true), ',')
    == all_rows(with_markers(spectrum.header, has_start, has_end), unit, spectrum.points)
  require not unit_text.is_mixed(spectrum.header.lines(), energy_name(unit))
  claim sheet_text.describes(text, spectrum)
  claim sheet_text.energy_column_name(sheet_text.rows_in(text)) == energy_name(unit)

  all_rows_read_back(with_markers(spectrum.header, has_start, has_end), unit, spectrum.points)
  markers_are_not_carried(spectrum.header, has_start, has_end)
  prove every required: Required {
    if required.is_met_by(header_text.keywords(spectrum.header.lines())) {
      sheet_text.is_acceptable(sheet_text.rows_in(text), required)
    }
  } by {
    markers_stay_in_order(spectrum.header, has_start, has_end, required)
  }
}
