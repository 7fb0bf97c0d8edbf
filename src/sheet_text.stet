// What the text of a CSV means. Only claims use this, to judge the code in sheet.stet.
import csv
import system
import ./header_text { declares_size, is_blank, is_usable, keyword }
import ./numeral
import ./required { Required }
import ./spectrum { Point, Spectrum }
import ./unit_text

pub spec fn is_csv(text: [u8]) -> Bool {
  csv.is_table(csv.without_bom(text, true), ',', system.no_limit)
}

pub spec fn is_well_formed(rows: [[[u8]]]) -> Bool {
  (every row in rows[..header_size(rows)] { is_header_row(row) })
    and every row in rows[data_start(rows)..] { is_point_row(row) }
}

pub spec fn is_acceptable(rows: [[[u8]]], required: Required) -> Bool {
  is_well_formed(rows)
    and required.is_met_by(header_text.keywords(header(rows)))
    and required.is_in_order(header_lines(rows).map(line => keyword(line)))
    and is_usable(header(rows))
    and not unit_text.is_mixed(header(rows), energy_column_name(rows))
    and declares_size(header(rows), rows.size - data_start(rows))
}

// The text has this spectrum's header lines and points, and meets any list that the spectrum meets.
pub spec fn describes(text: [u8], spectrum: Spectrum) -> Bool {
  rows = rows_in(text)
  is_csv(text)
    and header(rows) == spectrum.header.lines()
    and has_points(rows, spectrum.points)
    and every required: Required {
      if required.is_met_by(header_text.keywords(spectrum.header.lines())) {
        is_acceptable(rows, required)
      }
    }
}

// The rows after the header have just these points, in this order, and spelled as they are.
pub spec fn has_points(rows: [[[u8]]], points: [Point]) -> Bool {
  points.size == rows.size - data_start(rows)
    and every at, point in points { holds(rows[data_start(rows) + at], point) }
}

pub spec fn holds(row: [[u8]], point: Point) -> Bool {
  row.size == 2 and row[0].trim() == point.energy.text and row[1].trim() == point.count.text
}

pub spec fn rows_in(text: [u8]) -> [[[u8]]] {
  filled(csv.table_of(csv.without_bom(text, true), ','))
}

// Leaves out the blank cells at the end of each row, and the rows that have no others.
pub spec fn filled(rows: [[[u8]]]) -> [[[u8]]] {
  rows.map(row => unpadded(row)).filter(row => row.size > 0)
}

pub spec fn unpadded(row: [[u8]]) -> [[u8]] {
  row[..(row.find_last_where(cell => not is_blank(cell)) else -1) + 1]
}

// The header ends at the first row that doesn't start with #.
pub spec fn header_size(rows: [[[u8]]]) -> Int {
  rows.find_where(row => not (row.size > 0 and row[0].starts_with("#"))) else rows.size
}

pub spec fn data_start(rows: [[[u8]]]) -> Int {
  header_size(rows) + Int(rows.get(header_size(rows)) is some(row) and are_column_names(row))
}

// It's empty if the row of column names is left out.
pub spec fn energy_column_name(rows: [[[u8]]]) -> [u8] {
  if rows.get(header_size(rows)) is some(row) and are_column_names(row) {
    row.get(0) else ""
  } else {
    ""
  }
}

// The header's lines in the order of their rows.
pub spec fn header_lines(rows: [[[u8]]]) -> [[u8]] {
  rows[..header_size(rows)].map(row => line_in(row))
}

pub spec fn header(rows: [[[u8]]]) -> [[u8]] { header_text.carried(header_lines(rows)) }

pub spec fn line_in(row: [[u8]]) -> [u8] { (row.get(0) else "") + (row.get(1) else "") }

// A line is in one cell, or is split just before its first colon.
pub spec fn is_header_row(row: [[u8]]) -> Bool {
  header_text.is_valid(line_in(row))
    and (row.size == 1 or row.size == 2 and not row[0].has(':') and row[1].starts_with(":"))
}

pub spec fn are_column_names(row: [[u8]]) -> Bool {
  opaque
  row.size == 2
    and (every cell in row { 'A' <= (cell.trim().first() else ' ').upper_ascii() <= 'Z' })
    and (row[0].trim().lower_ascii().starts_with("energy")
      or (unit_text.states(row[0], "eV") or unit_text.states(row[0], "keV"))
        and not row[1].trim().lower_ascii().starts_with("energy"))
}

pub spec fn is_point_row(row: [[u8]]) -> Bool {
  row.size == 2 and numeral.is_valid(row[0].trim()) and numeral.is_valid(row[1].trim())
}
