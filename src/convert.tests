import decimal
import system
import ./number { Spelling, shortest_text }
import ./refusal { Refusal }

fn to_csv(input: [u8]) -> List<u8> { run(:to_csv, input, Required.nothing()).bytes }

fn from_csv(input: [u8]) -> List<u8> { run(:from_csv, input, Required.nothing()).bytes }

// With so few gaps to choose from, even and nearly even spacings both come up often.
table Gap   | hundredths: Int {
  tenth     | 10
  nearly    | 11
  zero      | 0
  backwards | -10
}

fn spelled(hundredths: Int) -> Text {
  sign = if hundredths < 0 { "-" } else { "" }
  "{sign}{hundredths.abs() / 100}.{(hundredths.abs() % 100).zero_pad(2)}"
}

test "CSV is Y-only just when its gaps are equal, and its points come back" (
  first: i16,
  steps: List<(Gap, Int)>,
  extra_columns: u8,
) {
  var energy = Int(first), rows = "energy,count\n{spelled(first)},1.0E+00\n"
  for (gap, count) in steps {
    energy += gap.hundredths
    rows.add("{spelled(energy)},{count}\n")
  }

  header = "#NPOINTS,: {steps.size + 1}\n#NCOLUMNS,: {extra_columns % 5 + 1}\n#DATATYPE,: XY\n"
  file = from_csv(header + rows)
  is_even = steps.all(step => step.0 == steps[0].0)
  expect file.contains(if is_even { "#DATATYPE: Y\r\n" } else { "#DATATYPE: XY\r\n" })
  expect to_csv(file).ends_with(rows)
}

// Returns each energy in millionths, as std's decimal reader finds it, and each count's text.
fn points_in(sheet: [u8]) -> List<(Int?, Text)> {
  rows = sheet.utf8_lossy().cut_text(",count\n").1 else panic("the CSV has no column names")
  rows.lines().map(row => (decimal.read(row.cut(',').0, 6), Text(row.cut(',').1 else "")))
}

// A point is usually one step after the last, so that long even runs come up.
data Row { is_nudged: Bool?, energy: Spelling, count: i32, count_spelling: Spelling }

test "points come back however they're spelled, and whatever the header said" (
  first: i32,
  step: i32,
  rows: List<Row>,
  stale: (Spelling, i32)?,
  was_y_only: Bool,
) {
  var sheet = "#NPOINTS,: {rows.size}\n#DATATYPE,: {if was_y_only { "Y" } else { "XY" }}\n"
  if stale is some((spelling, value)) {
    sheet.add("#XPERCHAN,: {spelling.of(step)}\n#OFFSET,: {spelling.of(value)}\n")
  }

  var expected = List<(Int?, Text)>(), energies = List<Int>()
  for position, row in rows {
    energy = Int(first) + Int(step) * position + Int(row.is_nudged == true)
    count = row.count_spelling.of(row.count)
    sheet.add("{row.energy.of(energy)},{count}\n")
    energies.push(energy)
    expected.push((energy, count))
  }

  file = from_csv(sheet)
  var gaps = Set<Int>()
  for at in 1..energies.size { gaps.add(energies[at] - energies[at - 1]) }
  expect file.contains(if gaps.size <= 1 { "#DATATYPE: Y\r\n" } else { "#DATATYPE: XY\r\n" })
  expect points_in(to_csv(file)) == expected
}

test "counts alone get their energies however the offset and the step are spelled" (
  offset: (Spelling, i32),
  step: (Spelling, i32),
  counts: List<u16>,
) {
  var file = "#DATATYPE: Y\n#OFFSET: {offset.0.of(offset.1)}\n#XPERCHAN: {step.0.of(step.1)}\n"
  file.add("#SPECTRUM:\n")
  var expected = List<(Int?, Text)>()
  for position, count in counts {
    file.add("{count},\n")
    expected.push((Int(offset.1) + Int(step.1) * position, "{count}"))
  }

  sheet = to_csv(file + "#ENDOFDATA:\n")
  expect points_in(sheet) == expected
  expect points_in(to_csv(from_csv(sheet))) == expected
}

test "optional lines come back byte for byte, in any encoding" (values: List<List<u8>>) {
  var file = copy "#DATATYPE: Y\r\n".bytes
  for value in values {
    file.append(concat(["##NOTE -x:", value.filter(byte => byte != '\r' and byte != '\n'), "\r\n"]))
  }

  file.extend("#XPERCHAN: 1\r\n#OFFSET: 0\r\n#SPECTRUM:\r\n5,\r\n#ENDOFDATA:\r\n")
  expect from_csv(to_csv(file)) == file
}

table Word    | text: Str {
  spectrum    | "SPECTRUM"
  lower_start | "Spectrum"
  end         | "ENDOFDATA"
  lower_end   | "endofdata"
  comment     | "COMMENT"
  own         | "#SPECTRUM"
  digit       | "2"
}

table Joint | text: Str {
  space     | " "
  tab       | "\t"
  dash      | "-"
  unit      | "   -"
  nothing   | ""
}

// The proofs take it from `header_text.keyword` which lines are optional. This doesn't.
test "a line with a name of several words stays in its place, in both formats" (
  names: List<(Word, Joint, Word)>,
  has_own_markers: Bool,
) {
  var file = "#DATATYPE: XY\r\n", sheet = "#DATATYPE,: XY\n"
  for at, (first, joint, second) in names {
    label = "#{first.text}{joint.text}{second.text}"
    file.add("{label}: {at}\r\n")
    sheet.add("{label},: {at}\n")
  }

  (start, end) = if has_own_markers { ("go", "stop") } else { ("Spectral Data Starts Here", "") }
  file.add("#SPECTRUM    : {start}\r\n1, 5\r\n2, 6\r\n4, 7\r\n#ENDOFDATA   : {end}\r\n")
  if has_own_markers {
    sheet.add("#SPECTRUM    ,: {start}\n#ENDOFDATA   ,: {end}\n")
  }

  sheet.add("energy,count\n1,5\n2,6\n4,7\n")
  expect from_csv(sheet) == file
  expect to_csv(file) == sheet
}

test "a micro sign stays in its own encoding" {
  micro: List<u8> = if each(true, false) { [0xB5] } else { [0xC2, 0xB5] }
  file = concat(["#SPOT: 2 ", micro, "m\n#DATATYPE: XY\n#SPECTRUM:\n#ENDOFDATA:\n"])
  sheet = to_csv(concat(["\u{feff}", file]))
  expect sheet.starts_with(concat(["#SPOT,: 2 ", micro, "m\n"]))
  expect from_csv(sheet).starts_with(concat(["#SPOT: 2 ", micro, "m\r\n"]))
}

fn amended(input: [u8], argument: Text) -> List<u8> {
  run_amended(input, none, setting.parse_all([argument]), Required.nothing()).bytes
}

test "a setting has to be ASCII just if the header's file isn't UTF-8" {
  latin1 = concat(["#SPOT,: 2 ", [0xB5], "m\n1,2\n"])
  expect amended(latin1, each("OWNER=Zoë", "µ=1")) fails :setting_not_ascii(_)
  expect amended(latin1, "A=b").starts_with(concat(["#SPOT: 2 ", [0xB5], "m\r\n#A           : b"]))
  expect amended("#SPOT,: 2\n1,2\n", "SPOT=2 µm").starts_with("#SPOT: 2 µm\r\n")

  // No header comes from this file.
  expect amended(concat(["keV,per ", [0xB5], "s\n1,2\n"]), "OWNER=Zoë").contains(": Zoë\r\n")
}

test "a setting that isn't UTF-8 is never written" {
  argument = system.decode_file_name(concat(["SPOT=2 ", [0xB5], "m"]))
  expect amended("1,2\n", argument) fails :setting_not_utf8
}

test "a borrowed header keeps its own encoding, whatever the CSV's is" {
  micros: List<List<u8>> = [[0xB5], [0xC2, 0xB5]]
  spot = concat(["#SPOT: 2 ", each(micros), "m\r\n"])
  borrowed = borrow(concat([spot, "#DATATYPE: XY\n#SPECTRUM:\n#ENDOFDATA:\n"]))
  input = concat(["keV,per ", each(micros), "s\n1,2\n"])
  nothing = Required.nothing()
  expect run_amended(input, borrowed, [], nothing).bytes.starts_with(spot)

  settings = setting.parse_all(["OWNER=Zoë"])
  if spot.utf8() is none {
    expect run_amended(input, borrowed, settings, nothing) fails :setting_not_ascii("OWNER")
  } else {
    expect run_amended(input, borrowed, settings, nothing).bytes.contains(": Zoë\r\n")
  }
}

const counts_msa: [u8] = embed "../samples/counts.msa"
const pairs_msa: [u8] = embed "../samples/pairs.msa"

const counts_csv: Str = embed "../samples/counts.csv"

// None of these is a unit that can do without a dash.
table Extra | text: Str {
  voltage   | "VOLTAGE"
  digit     | "2"
  near_unit | "meV"
  two_units | "eV/ch"
  unclosed  | "(eV"
  square    | "[eV]"
  buried    | "eV max"
}

table Suffix | text: Str {
  nothing    | ""
  padding    | " \t "
  dashed     | "-x"
  long       | "   -keV per channel"
  bare       | " keV"
  bracketed  | "\t(MM) "
}

// Puts a line before the one at this position.
fn with_line(text: Str, at: Int, line: Str, ending: Str) -> Text {
  var lines = text.lines()
  lines.insert(at, line)
  lines.join(ending) + ending
}

test "a longer name never stands in for the keyword that it begins with" (
  choice: u8,
  has_tab: Bool,
  extra: Extra,
  suffix: Suffix,
  position: u8,
) {
  standard = Required.standard()
  keywords = standard.keywords + ["SPECTRUM", "ENDOFDATA", "CHECKSUM", "CRC32C"]
  keyword = keywords[Int(choice) % keywords.size]
  label = "#{keyword}{if has_tab { "\t" } else { " " }}{extra.text}{suffix.text}"

  // Beside the real line, it comes through untouched and changes nothing else.
  at = Int(position) % (standard.keywords.size + 1)
  file = with_line(counts_msa.utf8_lossy(), at, "{label}: 3", "\r\n")
  sheet = with_line(counts_csv, at, "{label},: 3", "\n")
  expect run(:to_csv, file, standard).bytes == sheet
  expect run(:from_csv, sheet, standard).bytes == file

  // In place of the real line, it leaves that keyword missing.
  if not standard.keywords.has(keyword) { return }
  real = "#{keyword}".pad_end(13)
  missing = Refusal.missing_keywords([keyword])
  expect run(:to_csv, file.replace("{real}:", "#OTHER:"), standard) fails Refusal(reason)
    and reason == missing
  expect run(:from_csv, sheet.replace("{real},", "#OTHER,"), standard) fails Refusal(reason)
    and reason == missing
}

// Changes one byte of a sample, or deletes it.
test "a damaged file is refused, or else its points survive a round trip" (
  is_pairs: Bool,
  from_end: u16,
  new_byte: u8?,
) {
  var file = copy (if is_pairs { pairs_msa } else { counts_msa })
  at = file.size - 1 - Int(from_end) % file.size
  if new_byte is some(byte) { file[at] = byte } else { _ = file.remove(at) }
  sheet = to_csv(file) catch Refusal(_) { return }

  before = emsa.read(decode(file).0, Required.nothing()).points
  after = emsa.read(decode(from_csv(sheet)).0, Required.nothing()).points
  expect after.size == before.size
  for index, point in before {
    expect after[index].energy.has_value_of(point.energy) and after[index].count == point.count
  }
}

test "the most extreme energies come back, in either layout" {
  energies = each("-1e999 0 1e999", "1e-999 2e-999 3e-999", "1e-999 1e999", "1e-999 1e999 2e999")
  sheet = energies.words().map(energy => "{energy},1e-999\n").join("")
  file = from_csv(sheet)
  expect file.contains(": XY\r\n") == energies.ends_with("2e999")

  points = emsa.read(decode(file).0, Required.nothing()).points
  expect points.size == energies.words().count()
  for at, energy in energies.words() {
    expect points[at].energy.has_value_of(number.of(energy)) and points[at].count.text == "1e-999"
  }
}

// A, B and C are required, in that order. A rank of 0 is for the others.
table Line | label: Str  | rank: Int {
  a        | "#A"        | 1
  b        | "#b  -kV"   | 2
  c        | "#C"        | 3
  own      | "##A"       | 0
  latin1   | "#SPOT"     | 0
  checksum | "#Checksum" | 0
}

// The proofs of the round trip stop at UTF-8, and judge the order by `Required.is_met_by`.
test "both formats accept a header just when it's in order, and carry it in any encoding" (
  lines: List<Line>,
  is_sorted_first: Bool,
) {
  shown = if is_sorted_first { (lines + [:a, :b, :c]).sorted_by(line => line.rank) } else { lines }
  var file = List<u8>(), sheet = List<u8>(), carried = List<u8>()
  for at, line in shown {
    value = concat([": {at}", if line is :latin1 { [0xB5] } else { [] }])
    file.append(concat([line.label, value, "\r\n"]))
    sheet.append(concat([line.label, ",", value, "\n"]))
    if line is not :checksum { carried.append(concat([line.label, value, "\r\n"])) }
  }

  rest = "#DATATYPE: XY\r\n#SPECTRUM:\r\n1, 5\r\n2, 6\r\n4, 7\r\n#ENDOFDATA:\r\n"
  file.extend(rest)
  sheet.extend("#DATATYPE,: XY\n#SPECTRUM,:\n#ENDOFDATA,:\n1,5\n2,6\n4,7\n")

  required = Required.parse("A,B,C")
  var ranks = shown.map(line => line.rank).filter(rank => rank > 0)
  ranks.dedup()
  if ranks == [1, 2, 3] {
    expect from_csv(run(:to_csv, file, required).bytes) == concat([carried, rest])
    expect run(:from_csv, sheet, required).bytes == concat([carried, rest])
  } else {
    expect run(:to_csv, file, required) fails :missing_keywords(_) | :out_of_order(_, _)
    expect run(:from_csv, sheet, required) fails :missing_keywords(_) | :out_of_order(_, _)
  }
}

// A way to write a unit, and what it states. The proofs take that from `unit_text`. This doesn't.
table Wording | text: Str          | unit: Str {
  silent      | ""                 | ""
  blank       | " \t"              | ""
  sign        | "-"                | ""
  other       | "nm"               | ""
  milli       | "meV"              | ""
  longer      | "keVs level"       | ""
  ev          | "eV"               | "eV"
  ev_loss     | "Loss (EV)"        | "eV"
  ev_first    | "k eV/ch, not keV" | "eV"
  kev         | "keV"              | "keV"
  kev_joined  | "x_kev2"           | "keV"
  kev_first   | "meV KEV eV"       | "keV"
}

// On OFFSET or XPERCHAN, anything but blanks is a unit.
fn Wording.after_dash(self) -> Str {
  if @unit == "" and self is not :silent | :blank { "other" } else { @unit }
}

// These have units too, but not those of the energies.
const decoys = "#YUNITS: eV\n##XUNITS: keV\n#XUNITS -keV:\n#OFFSET VOLTAGE -eV: 1\n#BEAMKV keV: 2\n"

test "a file is refused just when its units are mixed, and otherwise comes back" (
  xunits: (Wording?, Wording?),
  offset: Wording,
  step: Wording,
  column: Wording?,
  is_pairs: Bool,
  is_even: Bool,
) {
  var header = decoys + "#DATATYPE: {if is_pairs { "XY" } else { "Y" }}\n"
  header.add("#OFFSET -{offset.text}: 5\n#XPERCHAN-{step.text}: 5\n")
  var stated = List<(Str, Str)>()
  stated.extend([("#OFFSET", offset.after_dash()), ("#XPERCHAN", step.after_dash())])
  for line in [xunits.0, xunits.1] {
    wording = line else continue
    header.add("#xunits: {wording.text}\n")
    stated.push(("#XUNITS", wording.unit))
  }

  rows = "1,7\n2,8\n{if is_even { 3 } else { 4 }},9\n"
  file = "{header}#SPECTRUM:\n{if is_pairs { rows } else { "7, 8, 9\n" }}#ENDOFDATA:\n"
  expect_units_checked(:to_csv, file, stated)

  var sheet = header.lines().map(line => "\"{line}\"\n").join("")
  if column is some(wording) {
    sheet.add("\"energy {wording.text}\",counts per eV\n")
    stated.push(("the energy column", wording.unit))
  }

  expect_units_checked(:from_csv, sheet + rows, stated)
}

// `stated` has each place in the input, and the unit that it states.
fn expect_units_checked(direction: Direction, input: Str, stated: [(Str, Str)]) {
  is_mixed = Set.of(stated.map(place => Text(place.1)).filter(unit => unit != "")).size > 1
  written = run(direction, input, Required.nothing()) catch Refusal(refusal) {
    expect is_mixed
    (first, some(second)) = refusal.message().cut(',') else panic("the reason has one place")
    if second.contains("the unit on") {
      expect stated.any(place => first.ends_with("{place.0} is in {place.1}"))
      expect stated.any(place => second.contains("{place.0} isn't") and place.1 == "other")
    } else {
      expect stated.any(place => first.ends_with("{place.0} is in eV") and place.1 == "eV")
      expect stated.any(place => second.ends_with("{place.0} is in keV") and place.1 == "keV")
    }

    return
  }

  expect not is_mixed
  sheet = if direction is :to_csv { written.bytes } else { to_csv(written.bytes) }
  expect points_in(sheet).map(point => point.1) == ["7", "8", "9"]
  expect points_in(to_csv(from_csv(sheet))) == points_in(sheet)
}

test "--unit takes a unit's word just when it's all of the value, or alone in brackets" {
  before = each("", "µ", "kilo-", "10 ", "(", "Loss (", "[", "(µ", "(k ", "() ", "meV\t[")
  after = each("", "/ch", "2", ")", "] or keV", "/ch)", " (eV)")
  blank = each("", " \t")
  value = "{before}{blank}KEV{blank}{after}"
  file = "{each("", "#XUNITS: keV\n")}#XUNITS:{value}\n#DATATYPE: XY\n#SPECTRUM:\n#ENDOFDATA:\n"
  squeezed = value.words().list().join("")
  is_plain = squeezed == "KEV" or squeezed.contains("(KEV)") or squeezed.contains("[KEV]")
  for unit in Unit.all {
    written = run_in_unit(file, unit, Required.nothing()) catch Refusal(refusal) {
      expect not is_plain and refusal.message().contains("#XUNITS")
      continue
    }

    expect is_plain
    expect written.bytes.contains(if unit is :ev { value.replace("KEV", "eV") } else { value })
  }
}

// Text that states no unit by itself, to go before and after the word that does.
table Frame | before: Str      | after: Str {
  bare      | ""               | ""
  loss      | " Energy Loss (" | ") "
  square    | "meV·[ "         | "\t] but not eV or keV"
  second    | "(Loss) ("       | ")"
  joined    | "meV_"           | "2"
  repeated  | "level·"         | "/ch but not eV or keV"
}

fn Frame.around(self, word: Str) -> Text { "{@before}{word}{@after}" }

data Axis { is_kev: Bool, is_capital: Bool, offset: (Spelling, i32), step: (Spelling, i32) }

test "--unit agrees with a slow model, and its CSV comes back" (
  axis: Axis,
  frames: (Frame, Frame?, Frame?),
  rows: List<Row>,
  is_pairs: Bool,
  is_latin1: Bool,
) {
  (own, other) = if axis.is_kev { (Unit.kev, Unit.ev) } else { (Unit.ev, Unit.kev) }
  word = if axis.is_capital { own.symbol.upper_ascii() } else { Text(own.symbol) }

  // Millionths of a keV are thousandths of an eV, and millionths of an eV are billionths of a keV.
  places: decimal.Places = if axis.is_kev { 3 } else { 9 }
  var file = "#DATATYPE: {if is_pairs { "XY" } else { "Y" }}\n#CHOFFSET: 2.50\n#SPOT: 2 µm\n"
  var sheet = file.replace(":", ",:")
  file.add("#XUNITS:{frames.0.around(word)}\n")
  sheet.add("#XUNITS,:{frames.0.around(other.symbol)}\n")
  for (name, frame, (spelling, value)) in [
    ("OFFSET", frames.1, axis.offset),
    ("XPERCHAN", frames.2, axis.step),
  ] {
    file.add("#{name} -{frame?.around(word) else ""}:{spelling.of(value)}  \n")
    sheet.add("#{name} -{frame?.around(other.symbol) else ""},: {shortest_text(value, places)}\n")
  }

  file.add("#SPECTRUM:\n")
  sheet.add("#SPECTRUM,:\n#ENDOFDATA,:\nenergy ({other.symbol}),count\n")
  for position, row in rows {
    nudge = Int(is_pairs and row.is_nudged == true)
    energy = Int(axis.offset.1) + Int(axis.step.1) * position + nudge
    count = row.count_spelling.of(row.count)
    file.add(if is_pairs { "{row.energy.of(energy)}, {count}\n" } else { "{count},\n" })
    sheet.add("{shortest_text(energy, places)},{count}\n")
  }

  encoding: Encoding = if is_latin1 { :latin1 } else { :utf8 }
  input = encode(file + "#ENDOFDATA:\n", encoding)
  nothing = Required.nothing()
  if frames.0 is :joined | :repeated {
    for unit in Unit.all {
      expect run_in_unit(input, unit, nothing) fails :ambiguous_unit(_)
    }

    return
  }

  expect run_in_unit(input, own, nothing) == run(:to_csv, input, nothing)
  expect run_in_unit(input, other, nothing) == Converted { bytes: encode(sheet, encoding) }

  // Without its header rows, it can't take the file's header back.
  bare_rows = sheet.cut_text("#ENDOFDATA,:\n").1 else panic("the CSV has that row")
  expect run_amended(bare_rows, borrow(input), [], nothing) fails :mixed_units(_, _)

  // Back in the file's own unit, the points are the ones that it started with.
  back = run_in_unit(from_csv(encode(sheet, encoding)), own, nothing).bytes
  expect points_in(back) == points_in(to_csv(input))
}
