// A spectrum as CSV: a row for each header line, then the column names, then a row for each point.
//
// A header line is split just before its colon. So its row starts with #, which analysis tools can
// skip as a comment, and its value starts with a colon, which stops a spreadsheet from turning it
// into a date or running it as a formula.
import csv
import ./header { Entry, Header }
import ./refusal { Refusal }
import ./required { Required }
import ./spectrum { Point, Spectrum, read_number }

pub fn write(spectrum: Spectrum) -> Text {
  var out = csv.Writer.for_programs(',', line_ending: :lf)
  header = spectrum.header
  for entry in header.entries { write_entry(edit out, entry) }

  // The lines around the data only need a row if they aren't the ones that would be written anyway.
  usual = Header.new()
  if header.data_start != usual.data_start { write_entry(edit out, header.data_start) }
  if header.data_end != usual.data_end { write_entry(edit out, header.data_end) }

  out.write_row(["energy", "count"])
  for point in spectrum.points { out.write_row([point.energy.text, point.count.text]) }
  out.take_text()
}

fn write_entry(edit out: csv.Writer, entry: Entry) { out.write_row([entry.label, ":{entry.rest}"]) }

pub fn read(text: Str, required: Required) -> Spectrum {
  claim if succeeds { required.is_met_by(result.header.keywords()) }

  var rows = csv.reader(text, ','), header = Header.new(), points = List<Point>()
  var row_keywords = List<Text>(), is_in_header = true
  while next_row(edit rows) {
    cells = without_padding(rows.row)
    if cells.is_empty() { continue }
    if is_in_header and cells[0].starts_with("#") {
      entry = read_entry(cells) else fail Refusal.bad_line(rows.line, :not_a_header_row)
      row_keywords.push(entry.keyword)
      header.add(entry)
      continue
    }

    if not (is_in_header and are_column_names(cells)) { points.push(read_point(cells, rows.line)) }
    is_in_header = false
  }

  // A Header always has SPECTRUM and ENDOFDATA, and has them last, wherever their rows were.
  required.check(header.keywords())
  required.check_order(row_keywords)
  Spectrum(header, points)
}

fn next_row(edit rows: csv.Reader) -> Bool {
  rows.next() catch e { fail Refusal.bad_line(e.line, :not_csv(e.kind)) }
}

// A spreadsheet fills each row out to the width of the widest.
fn without_padding(row: [Text]) -> [Text] {
  last = row.find_last_where(cell => not cell.is_blank()) else return []
  row[..last + 1]
}

// Also takes a whole header line in one cell, as it is when pasted from an EMSA/MAS file.
fn read_entry(cells: [Text]) -> Entry? {
  match cells {
    [line] => Entry.parse(line)
    [label, rest] if rest.starts_with(":") and not label.has(':') => Entry.parse("{label}{rest}")
    else => none
  }
}

// Not just any words will do, or swapped columns and a mistyped first point would go unnoticed.
fn are_column_names(cells: [Text]) -> Bool {
  [first, second] = cells else return false
  first.trim().lower_ascii().starts_with("energy")
    and second.trim().lower_ascii().starts_with("count")
}

fn read_point(cells: [Text], line: Int) -> Point {
  [energy, count] = cells else fail Refusal.bad_line(line, :not_two_cells(cells.size))
  Point { energy: read_number(energy.trim(), line), count: read_number(count.trim(), line) }
}
