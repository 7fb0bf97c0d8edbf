// A spectrum as CSV: a row for each header line, then the column names, then a row for each point.
//
// A header line is split just before its colon. So its row starts with #, which analysis tools can
// skip as a comment, and its value starts with a colon, which stops a spreadsheet from turning it
// into a date or running it as a formula.
part proofs/sheet, proofs/sheet_writing

import csv
import system
import ./energy_unit { Unit }
import ./header { Entry, Header }
import ./header_text { carried, keyword }
import ./numeral
import ./refusal { Refusal }
import ./required { Required }
import ./sheet_text { holds, is_header_row, is_point_row, line_in }
import ./spectrum { Point, Spectrum, read_number }
import ./unit_text

// With a unit, the row of names states it, so that it's still known if the header rows are dropped.
pub fn write(spectrum: Spectrum, unit: Unit? = none) -> Text {
  proved require if unit is some(named) {
    unit_text.is_own_unit(named.symbol, spectrum.header.lines())
  }

  claim sheet_text.describes(result, spectrum)
  claim if unit is some(named) {
    unit_text.states(sheet_text.energy_column_name(sheet_text.rows_in(result)), named.symbol)
  }

  claim not result.starts_with("\u{feff}")

  var out = Rows.new()
  header = spectrum.header
  for at, entry in header.entries {
    invariant out.written == entry_rows(header.entries[..at])

    out.add_entry(entry)
  }

  // The lines around the data only need a row if they aren't the ones that would be written anyway.
  usual = Header.new()
  if header.data_start != usual.data_start { out.add_entry(header.data_start) }
  if header.data_end != usual.data_end { out.add_entry(header.data_end) }
  spec entries =
    with_markers(header, header.data_start != usual.data_start, header.data_end != usual.data_end)

  out.add([energy_name(unit), "count"])
  for at, point in spectrum.points {
    invariant out.written == all_rows(entries, unit, spectrum.points[..at])

    out.add([point.energy.text, point.count.text])
  }

  text = out.into_text()
  proof name_states_its_unit(unit)
  proof rows_describe(
    text,
    spectrum,
    unit,
    header.data_start != usual.data_start,
    header.data_end != usual.data_end,
  )
  text
}

table energy_name(unit: Unit?) -> Str {
  none       => "energy"
  some(:ev)  => "energy (eV)"
  some(:kev) => "energy (keV)"
}

// A CSV that's being written, and the cells that a reader will find in it.
type Rows { writer: csv.Writer, written: ProofOnly<List<List<Text>>> = proof_only([]) }
  claim is_writing(@writer, @written)

fn Rows.new() -> Rows {
  Rows { writer: csv.Writer.for_programs(',', line_ending: :lf) }
}

fn Rows.add(edit self, cells: [Text]) {
  proved require cells.size == 2
  claim @written == old @written + [cells]

  spec before = @writer
  @writer.write_row(cells)
  @written = proof_only(@written + [cells])
  proof csv.written_table_grows(
    @writer.pending_text(),
    before.pending_text(),
    @written,
    @written.size - 1,
    before,
  )
}

fn Rows.add_entry(edit self, entry: Entry) { @add([entry.label, ":{entry.rest}"]) }

fn Rows.into_text(take self) -> Text {
  claim not result.starts_with("\u{feff}")
  claim sheet_text.is_csv(result)
    and csv.table_of(csv.without_bom(result, true), ',') == (old self).written

  proof csv.written_table_reads_back(@writer.pending_text(), @written, ',', false)
  var writer = take @writer
  writer.take_text()
}

pub fn read(text: Str, required: Required) -> Spectrum {
  spec all = sheet_text.rows_in(text)
  claim succeeds == (sheet_text.is_csv(text) and sheet_text.is_acceptable(all, required))
  claim if succeeds { required.is_met_by(result.header.keywords()) }
  claim if succeeds { result.header.lines() == sheet_text.header(all) }
  claim if succeeds { sheet_text.has_points(all, result.points) }

  parse(text).into_spectrum(required)
}

// What a CSV's rows hold, before its header is checked.
pub data Sheet {
  header: Header,
  // The keyword of each header row, including those that a Header moves or leaves out.
  row_keywords: List<Text>,
  // It's empty if the row of names is left out.
  column_name: Text,
  points: List<Point>,
}

pub fn parse(text: Str) -> Sheet {
  spec all = sheet_text.rows_in(text)
  claim succeeds == (sheet_text.is_csv(text) and sheet_text.is_well_formed(all))
  claim if succeeds {
    result.header.lines() == sheet_text.header(all)
      and result.row_keywords == sheet_text.header_lines(all).map(line => keyword(line))
      and result.column_name == sheet_text.energy_column_name(all)
      and sheet_text.has_points(all, result.points)
  }

  var rows = csv.reader(text, ','), header = Header.new(), points = List<Point>()
  var row_keywords = List<Text>(), is_in_header = true, column_name = ""
  spec var done = 0
  while next_row(edit rows) {
    invariant is_reading(rows) and is_rest_csv(rows) == sheet_text.is_csv(text)
    invariant 0 <= done <= all.size and rows_left(rows) == all[done..]
    invariant is_in_header == (done <= sheet_text.header_size(all))
    invariant has_read_header(all, done, header, row_keywords)
      and has_read_points(all, done, points)

    cells = without_padding(rows.row)
    if cells.is_empty() { continue }
    prove cells == all[done]
    spec done += 1
    if is_in_header and cells[0].starts_with("#") {
      entry = read_entry(cells) else fail Refusal.bad_line(rows.line, :not_a_header_row)
      row_keywords.push(entry.keyword)
      header.add_as_read(entry)
      continue
    }

    if is_in_header and are_swapped_names(cells) {
      fail Refusal.bad_line(rows.line, :swapped_columns(cells[0].trim()))
    }

    if is_in_header and are_column_names(cells) {
      column_name = cells[0]
    } else {
      points.push(read_point(cells, rows.line))
    }

    is_in_header = false
  }

  Sheet { header, row_keywords, column_name, points }
}

pub fn Sheet.has_header_rows(self) -> Bool { not @row_keywords.is_empty() }

pub fn Sheet.into_spectrum(take self, required: Required) -> Spectrum {
  Sheet { header, row_keywords, column_name, points } = take self

  // A Header always has SPECTRUM and ENDOFDATA, and has them last, wherever their rows were.
  required.check(header.keywords())
  required.check_order(row_keywords)
  Spectrum(header, points, column_name)
}

fn next_row(edit rows: csv.Reader) -> Bool {
  proved require is_reading(rows)
  claim if fails { not is_rest_csv(old rows) }
  claim if succeeds {
    is_reading(rows) and is_rest_csv(rows) == is_rest_csv(old rows)
  }

  claim if succeeds and not result { is_rest_csv(rows) and rows_left(old rows).size == 0 }
  claim if succeeds and result {
    rows_left(old rows) == unless_empty(sheet_text.unpadded(rows.row)) + rows_left(rows)
  }

  rows.next() catch e { fail Refusal.bad_line(e.line, :not_csv(e.kind)) }
}

// A spreadsheet fills each row out to the width of the widest.
fn without_padding(row: [Text]) -> [Text] {
  claim result == sheet_text.unpadded(row)

  last = row.find_last_where(cell => not cell.is_blank()) else return []
  row[..last + 1]
}

// Also takes a whole header line in one cell, as it is when pasted from an EMSA/MAS file.
fn read_entry(cells: [Text]) -> Entry? {
  claim (result is not none) == is_header_row(cells)
  claim if result is some(entry) {
    entry.keyword == keyword(line_in(cells))
      and (entry.bytes() == line_in(cells) or header_text.is_marker(entry.keyword))
  }

  match cells {
    [line] => Entry.parse(line)
    [label, rest] if rest.starts_with(":") and not label.has(':') => Entry.parse("{label}{rest}")
    else => none
  }
}

// Not just any words will do, or swapped columns and a mistyped first point would go unnoticed.
fn are_column_names(cells: [Text]) -> Bool {
  claim result == sheet_text.are_column_names(cells)

  [first, second] = cells else return false
  starts_with_letter(first)
    and starts_with_letter(second)
    and (starts_with_energy(first) or energy_unit.stated_in(first) is not none)
    and not are_swapped_names(cells)
}

// The counts' name may state a unit too, as "Intensity (counts/eV)" does.
fn are_swapped_names(cells: [Text]) -> Bool {
  [first, second] = cells else return false
  starts_with_letter(first) and starts_with_energy(second) and not starts_with_energy(first)
}

fn starts_with_energy(cell: Str) -> Bool { cell.trim().lower_ascii().starts_with("energy") }

fn starts_with_letter(cell: Str) -> Bool { cell.trim().get(0) is some(byte) and byte.is_letter() }

fn read_point(cells: [Text], line: Int) -> Point {
  claim succeeds == is_point_row(cells)
  claim if succeeds { holds(cells, result) }

  [energy, count] = cells else fail Refusal.bad_line(line, :not_two_cells(cells.size))
  Point { energy: read_number(energy.trim(), line), count: read_number(count.trim(), line) }
}
