// What's proved of whole conversions, by the rules in NOTES.md. Whatever is written is accepted
// back (rule 9), with the same points (rule 1) and header lines (rule 6), and with its energy units
// kept straight (rule 8).
//
// Nothing calls these functions. Each one's claim proves it for every UTF-8 input.
part of convert

// An energy may be respelled when it's rebuilt, but a count may not.
pub spec fn is_kept(before: Spectrum, after: Spectrum) -> Bool {
  has_same_points(before.points, after.points)
    and layout.other_lines(after.header.lines()) == layout.other_lines(before.header.lines())
}

pub spec fn has_same_points(before: [Point], after: [Point]) -> Bool {
  after.size == before.size and every at, point in before {
    numeral.same_value(after[at].energy.text, point.energy.text)
      and after[at].count.text == point.count.text
  }
}

// The CSV of any UTF-8 file is accepted back, and gives a file with all that the first one had.
pub fn file_comes_back(file: Str, required: Required) -> ProofOnly<Bool> {
  claim succeeds and result

  there = run(:to_csv, file, required) catch _ { return proof_only(true) }
  first = emsa.read(decode(file).0, required)
  csv = sheet.write(first)
  prove decode(there.bytes).0 == csv
  second = sheet.read(csv, required)
  proof rows_decide_points(sheet_text.rows_in(csv), first.points, second.points)

  back = run(:from_csv, there.bytes, required)
  rewritten = emsa.write(second, layout.choose(second))
  prove decode(back.bytes).0 == rewritten
  last = emsa.read(decode(back.bytes).0, required)
  proof data_decides_points(emsa_text.lines_in(rewritten), second.points, last.points)
  proof_only(is_kept(first, last))
}

// The same, starting from a CSV. The header that's written agrees with the name of its energies.
pub fn sheet_comes_back(csv: Str, required: Required) -> ProofOnly<Bool> {
  claim succeeds and result

  there = run(:from_csv, csv, required) catch _ { return proof_only(true) }
  first = sheet.read(decode(csv).0, required)
  file = emsa.write(first, layout.choose(first))
  prove decode(there.bytes).0 == file
  second = emsa.read(file, required)
  proof data_decides_points(emsa_text.lines_in(file), first.points, second.points)

  back = run(:to_csv, there.bytes, required)
  rewritten = sheet.write(second)
  last = sheet.read(decode(back.bytes).0, required)
  proof rows_decide_points(sheet_text.rows_in(rewritten), second.points, last.points)
  proof_only(is_kept(first, last) and agrees_with_column(second, decode(csv).0))
}

spec fn agrees_with_column(written: Spectrum, csv: [u8]) -> Bool {
  column_name = sheet_text.energy_column_name(sheet_text.rows_in(csv))
  not unit_text.is_mixed(written.header.lines(), column_name)
}

// What's written with --header or --set is accepted back. It has the CSV's points, and the header's
// own lines but for those that may be set or corrected. It loses no line's name, and agrees with
// the name of the energies.
pub fn amended_sheet_comes_back(
  csv: Str,
  header_file: Str?,
  settings: [Setting],
  required: Required,
) -> ProofOnly<Bool> {
  claim succeeds and result

  borrowed = header_file.map(file => borrow(file)) catch _ { return proof_only(true) }
  there = run_amended(csv, borrowed, settings, required) catch _ { return proof_only(true) }
  rows = sheet.parse(decode(csv).0)
  spec source = amend.source_lines(rows, borrowed?.header)
  spec open = amend.open_keywords(rows, borrowed?.header, settings)
  spec points = rows.points
  (first, chosen) = amend.spectrum_of(rows, borrowed?.header, settings, required)
  file = emsa.write(first, chosen)
  prove decode(there.bytes).0 == file
  _ = run(:to_csv, there.bytes, required)
  last = emsa.read(decode(there.bytes).0, required)
  proof data_decides_points(emsa_text.lines_in(file), points, last.points)

  proof header_text.names_stay_kept(source, first.header.lines(), last.header.lines())
  proof header_text.without_more(
    first.header.lines(),
    last.header.lines(),
    layout.corrected_keywords(),
    open,
  )
  proof_only(
    has_same_points(points, last.points)
      and header_text.without(last.header.lines(), open) == header_text.without(source, open)
      and header_text.keeps_names(source, last.header.lines())
      and agrees_with_column(last, decode(csv).0),
  )
}

// What's written with --unit is accepted back. It states that unit, and has the file's quantities
// and counts. If the file was in that unit already, it's just what's written without the option.
// If not, its row of names states the unit too, so by the claims above no header can relabel it.
pub fn rescaled_file_comes_back(file: Str, unit: Unit, required: Required) -> ProofOnly<Bool> {
  claim succeeds and result

  there = run_in_unit(file, unit, required) catch _ { return proof_only(true) }
  plain = run(:to_csv, file, required)
  first = emsa.read(decode(file).0, required)
  (rescaled, _) = rescale.in_unit(copy first, unit)
  csv = sheet_in_unit(copy first, unit)
  prove decode(there.bytes).0 == csv
  prove header_text.keywords(rescaled.header.lines()) == header_text.keywords(first.header.lines())
  _ = run(:from_csv, there.bytes, required)
  last = sheet.read(decode(there.bytes).0, required)
  proof rows_decide_points(sheet_text.rows_in(csv), rescaled.points, last.points)
  proof_only(
    unit_text.is_own_unit(unit.symbol, last.header.lines())
      and rescale.has_same_quantities(first, last)
      and rescale.keeps_other_lines(first.header.lines(), last.header.lines())
      and if unit_text.is_own_unit(unit.symbol, first.header.lines()) {
        there.bytes == plain.bytes
      } else {
        unit_text.states(sheet_text.energy_column_name(sheet_text.rows_in(csv)), unit.symbol)
          and rescale.has_same_axis(first.header.lines(), last.header.lines())
      },
  )
}

proof fn rows_decide_points(rows: [[[u8]]], before: [Point], after: [Point]) {
  require sheet_text.has_points(rows, before), sheet_text.has_points(rows, after)
  claim after == before

  prove every at, point in after { point == before[at] } by {
    number.text_decides_all(point.energy, before[at].energy)
    number.text_decides_all(point.count, before[at].count)
  }
}

proof fn data_decides_points(lines: [[u8]], before: [Point], after: [Point]) {
  require emsa_text.has_points(emsa_text.data(lines), emsa_text.header(lines), before)
  require emsa_text.has_points(emsa_text.data(lines), emsa_text.header(lines), after)
  claim has_same_points(before, after)

  header = emsa_text.header(lines)
  offset = header_text.numeral_for(header, "OFFSET") else ""
  step = header_text.numeral_for(header, "XPERCHAN") else ""
  prove every at, point in before {
    numeral.same_value(after[at].energy.text, point.energy.text)
  } by {
    numeral.position_decides_energy(after[at].energy.text, point.energy.text, offset, step, at)
  }
}
