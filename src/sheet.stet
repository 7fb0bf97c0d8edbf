// A spectrum as CSV: a row for each header line, then the column names, then a row for each point.
//
// A header line is split just before its colon. So its row starts with #, which analysis tools can
// skip as a comment, and its value starts with a colon, which stops a spreadsheet from turning it
// into a date or running it as a formula.
import csv
import ./header { Entry, Header }
import ./spectrum { Spectrum }

pub fn write(spectrum: Spectrum) -> Text {
  var out = csv.Writer.for_programs(',', line_ending: :lf)
  header = spectrum.header
  for entry in header.entries { write_entry(edit out, entry) }

  // The lines around the data only need a row if they aren't the ones that would be written anyway.
  usual = Header.new()
  if header.data_start != usual.data_start { write_entry(edit out, header.data_start) }
  if header.data_end != usual.data_end { write_entry(edit out, header.data_end) }

  out.write_row(["energy", "count"])
  for point in spectrum.points { out.write_row([point.energy.text, point.count.text]) }
  out.take_text()
}

fn write_entry(edit out: csv.Writer, entry: Entry) { out.write_row([entry.label, ":{entry.rest}"]) }
