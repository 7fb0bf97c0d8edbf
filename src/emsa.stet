// The EMSA/MAS text format.
import ./axis
import ./header { Entry, Header, is_checksum }
import ./layout { Change }
import ./number { Number }
import ./refusal { Refusal }
import ./required { Required }
import ./spectrum { Point, Spectrum, points_per_line, read_number }

pub fn read(text: Str, required: Required) -> Spectrum {
  claim if succeeds { required.is_met_by(result.header.keywords()) }

  // Old Macs ended lines with a lone CR, and DOS ended files with Ctrl-Z.
  unified = text.trim_suffix("\u{1a}").replace("\r\n", "\n").replace("\r", "\n")
  lines = unified.lines()
  start = find_keyword(lines, "SPECTRUM")
  end = find_keyword(lines, "ENDOFDATA")
  if end <= start { fail Refusal.out_of_order("SPECTRUM", "ENDOFDATA") }

  var header = Header.new()
  for at in 0..=start { add_header_line(edit header, lines[at], at + 1) }
  add_header_line(edit header, lines[end], end + 1)
  required.check(header.keywords())

  points = read_points(header, lines[start + 1..end], start + 2)
  for at in end + 1..lines.size {
    is_ignored = lines[at].is_blank() or is_checksum(keyword_in(lines[at]) else "")
    if not is_ignored { fail Refusal.bad_line(at + 1, :after_the_end) }
  }

  Spectrum(header, points)
}

fn keyword_in(line: Str) -> Text? { Entry.parse(line.trim_start())?.keyword }

fn find_keyword(lines: [Str], keyword: Str) -> Size {
  lines.find_where(line => keyword_in(line) == keyword)
    else fail Refusal.missing_keywords([keyword])
}

fn add_header_line(edit header: Header, line: Str, line_number: Int) {
  if line.is_blank() { return }
  entry = Entry.parse(line.trim_start()) else fail Refusal.bad_line(line_number, :not_a_header_line)
  header.add(entry)
}

fn read_points(header: Header, lines: [Str], first_line: Int) -> List<Point> {
  datatype = header.need("DATATYPE")
  if datatype.equals_no_case_ascii("XY") { return read_pairs(lines, first_line) }
  if datatype.equals_no_case_ascii("Y") { return read_counts(header, lines, first_line) }
  fail Refusal.bad_value("DATATYPE", datatype, "Y or XY")
}

fn read_pairs(lines: [Str], first_line: Int) -> List<Point> {
  var points = List<Point>()
  for at, line in lines {
    numbers = numbers_in(line, first_line + at)
    if numbers.size % 2 != 0 { fail Refusal.bad_line(first_line + at, :unpaired_energy) }
    for pair in numbers.chunks(2) { points.push(Point { energy: pair[0], count: pair[1] }) }
  }

  points
}

fn read_counts(header: Header, lines: [Str], first_line: Int) -> List<Point> {
  offset = number_value(header, "OFFSET")
  step = number_value(header, "XPERCHAN")
  var counts = List<Number>()
  for at, line in lines { counts.append(numbers_in(line, first_line + at)) }

  var points = List<Point>()
  for at, energy in take axis.rebuild(offset, step, counts.size) {
    points.push(Point { energy, count: counts[at] })
  }

  points
}

fn number_value(header: Header, keyword: Str) -> Number {
  value = header.need(keyword)
  number.parse(value) else fail Refusal.bad_value(keyword, value, "a number")
}

// Numbers are separated by commas or spaces, and a line may end with a comma. An empty field is
// refused, since skipping it would move every later count to the wrong energy.
fn numbers_in(line: Str, line_number: Int) -> List<Number> {
  var numbers = List<Number>()
  if line.is_blank() { return numbers }
  for field in line.trim().trim_suffix(",").split(',') {
    if field.is_blank() { fail Refusal.bad_line(line_number, :not_a_number("")) }
    for word in field.words() { numbers.push(read_number(word, line_number)) }
  }

  numbers
}

// Returns the file, and the header values that had to change.
pub fn write(spectrum: Spectrum) -> (Text, List<Change>) {
  chosen = layout.choose(spectrum)
  var out = ""
  for entry in chosen.header.entries { out.add("{entry.line()}\r\n") }
  out.add("{chosen.header.data_start.line()}\r\n")
  for points in spectrum.points.chunks(points_per_line(chosen.header)) {
    out.add("{data_line(points, chosen.is_y_only)}\r\n")
  }

  out.add("{chosen.header.data_end.line()}\r\n")
  (out, chosen.changes)
}

fn data_line(points: [Point], is_y_only: Bool) -> Text {
  if is_y_only { return points.map(point => "{point.count.text},").join(" ") }
  points.map(point => "{point.energy.text}, {point.count.text}").join(", ")
}
