// The EMSA/MAS text format.
part proofs/emsa, proofs/emsa_writing

import ./axis
import ./emsa_text { count_texts, has_points, is_data_line, paired_texts, words, words_in }
import ./header { Entry, Header, is_checksum }
import ./header_text
import ./layout { Layout }
import ./number { Number }
import ./numeral
import ./refusal { Refusal }
import ./required { Required }
import ./spectrum { Point, Spectrum, are_on_axis, points_per_line, read_number }

pub fn read(text: Str, required: Required) -> Spectrum {
  spec file = emsa_text.lines_in(text)
  claim succeeds == emsa_text.is_acceptable(file, required)
  claim if succeeds { required.is_met_by(result.header.keywords()) }
  claim if succeeds { result.header.lines() == emsa_text.header(file) }
  claim if succeeds {
    has_points(emsa_text.data(file), emsa_text.header(file), result.points)
  }

  // Old Macs ended lines with a lone CR, and DOS ended files with Ctrl-Z.
  unified = text.trim_suffix("\u{1a}").replace("\r\n", "\n").replace("\r", "\n")
  lines = unified.lines()
  prove lines == file
  start = find_keyword(lines, "SPECTRUM")
  end = find_keyword(lines, "ENDOFDATA")
  if end <= start { fail Refusal.out_of_order("SPECTRUM", "ENDOFDATA") }

  header = read_header(lines, start, end)
  required.check(header.keywords())

  points = read_points(header, lines[start + 1..end], start + 2)
  check_trailer(lines[end + 1..], end + 2)
  Spectrum(header, points)
}

fn keyword_in(line: Str) -> Text? {
  claim (result is not none) == header_text.is_valid(emsa_text.unindented(line))
  claim if result is some(keyword) { emsa_text.has_keyword(line, keyword) }

  Entry.parse(line.trim_start())?.keyword
}

fn find_keyword(lines: [Str], keyword: Str) -> Size {
  claim succeeds == (emsa_text.position_of(lines, keyword) < lines.size)
  claim if succeeds { result == emsa_text.position_of(lines, keyword) }

  lines.find_where(line => keyword_in(line) == keyword)
    else fail Refusal.missing_keywords([keyword])
}

fn read_header(lines: [Str], start: Size, end: Size) -> Header {
  proved require start == emsa_text.start(lines),
    end == emsa_text.end(lines),
    start < end < lines.size
  claim succeeds == every line in lines[..start] { emsa_text.may_be_in_header(line) }
  claim if succeeds { result.lines() == emsa_text.header(lines) }

  var header = Header.new()
  for at in 0..start {
    invariant header.lines() == emsa_text.kept(lines[..at])

    proof keeping_one_more(lines, at)
    add_header_line(edit header, lines[at], at + 1)
  }

  add_header_line(edit header, lines[start], start + 1)
  add_header_line(edit header, lines[end], end + 1)
  header
}

fn add_header_line(edit header: Header, line: Str, line_number: Int) {
  claim succeeds == emsa_text.may_be_in_header(line)
  claim if succeeds { header.lines() == (old header).lines() + kept_of(line) }

  if line.is_blank() { return }
  entry = Entry.parse(line.trim_start()) else fail Refusal.bad_line(line_number, :not_a_header_line)
  header.add_as_read(entry)
}

fn check_trailer(lines: [Str], first_line: Int) {
  claim succeeds == every line in lines { emsa_text.may_follow_data(line) }

  for at, line in lines {
    is_ignored = line.is_blank() or is_checksum(keyword_in(line) else "")
    if not is_ignored { fail Refusal.bad_line(first_line + at, :after_the_end) }
  }
}

fn read_points(header: Header, lines: [Str], first_line: Int) -> List<Point> {
  claim succeeds == emsa_text.is_data(lines, header.lines())
  claim if succeeds { has_points(lines, header.lines(), result) }
  claim if succeeds { result.size == emsa_text.point_count(lines, header.lines()) }

  datatype = header.need("DATATYPE")
  if datatype.equals_no_case_ascii("XY") { return read_pairs(lines, first_line) }
  if datatype.equals_no_case_ascii("Y") { return read_counts(header, lines, first_line) }
  fail Refusal.bad_value("DATATYPE", datatype, "Y or XY")
}

fn read_pairs(lines: [Str], first_line: Int) -> List<Point> {
  claim succeeds == every line in lines { is_data_line(line) and words_in(line).size % 2 == 0 }
  claim if succeeds { paired_texts(result) == words(lines) }

  var points = List<Point>()
  for at, line in lines {
    invariant paired_texts(points) == words(lines[..at])

    numbers = numbers_in(line, first_line + at)
    if numbers.size % 2 != 0 { fail Refusal.bad_line(first_line + at, :unpaired_energy) }
    for pair in 0..numbers.size / 2 {
      invariant paired_texts(points) == words(lines[..at]) + words_in(line)[..2 * pair]

      points.push(Point { energy: numbers[2 * pair], count: numbers[2 * pair + 1] })
    }
  }

  points
}

fn read_counts(header: Header, lines: [Str], first_line: Int) -> List<Point> {
  claim succeeds
    == (header_text.numeral_for(header.lines(), "OFFSET") is not none
      and header_text.numeral_for(header.lines(), "XPERCHAN") is not none
      and every line in lines { is_data_line(line) })
  claim if succeeds {
    count_texts(result) == words(lines) and are_on_axis(result, header.lines())
  }

  offset = number_value(header, "OFFSET")
  step = number_value(header, "XPERCHAN")
  var counts = List<Number>()
  for at, line in lines {
    invariant texts(counts) == words(lines[..at])

    counts.append(numbers_in(line, first_line + at))
  }

  var points = List<Point>()
  for at, energy in take axis.rebuild(offset, step, counts.size) {
    invariant points.size == at
    invariant every position, point in points {
      point.count == counts[position]
        and numeral.is_on_axis(point.energy.text, offset.text, step.text, position)
    }

    proof axis.formula_holds_of_text(energy, offset, step, at, energy.places)
    points.push(Point { energy, count: counts[at] })
  }

  points
}

fn number_value(header: Header, keyword: Str) -> Number {
  claim succeeds == (header_text.numeral_for(header.lines(), keyword) is not none)
  claim if succeeds {
    header_text.numeral_for(header.lines(), keyword) == result.text.bytes
  }

  value = header.need(keyword)
  number.parse(value) else fail Refusal.bad_value(keyword, value, "a number")
}

// Numbers are separated by commas or spaces, and a line may end with a comma. An empty field is
// refused, since skipping it would move every later count to the wrong energy.
fn numbers_in(line: Str, line_number: Int) -> List<Number> {
  spec fields = emsa_text.fields(line)
  claim succeeds == is_data_line(line)
  claim if succeeds { texts(result) == words_in(line) }

  var numbers = List<Number>()
  if line.is_blank() { return numbers }
  for at, field in line.trim().trim_suffix(",").split(',') {
    invariant at <= fields.size and _rest.remaining() == fields[at..]
    invariant texts(numbers) == fields[..at].flat_map(done => done.word_list())
    invariant every done in fields[..at] { emsa_text.is_field(done) }

    add_numbers(edit numbers, field, line_number)
  }

  numbers
}

fn add_numbers(edit numbers: List<Number>, field: Str, line_number: Int) {
  spec all = field.word_list()
  claim succeeds == emsa_text.is_field(field)
  claim if succeeds { texts(numbers) == texts(old numbers) + all }

  if field.is_blank() { fail Refusal.bad_line(line_number, :not_a_number("")) }
  for at, word in field.words() {
    invariant at <= all.size and _rest.remaining() == all[at..]
    invariant texts(numbers) == texts(old numbers) + all[..at]

    numbers.push(read_number(word, line_number))
  }
}

pub fn write(spectrum: Spectrum, chosen: Layout) -> Text {
  proved require chosen.is_for(spectrum)
  claim succeeds and emsa_text.describes(result, spectrum)
  claim succeeds and result.starts_with("#")

  var out = ""
  for at, entry in chosen.header.entries {
    invariant out == with_endings(chosen.header.lines()[..at])

    out.add("{entry.line()}\r\n")
  }

  out.add("{chosen.header.data_start.line()}\r\n")
  spec var data: [[u8]] = []
  spec var done: [Point] = []
  for points in spectrum.points.chunks(points_per_line(chosen.header)) {
    invariant done + _rest.remaining().flat_map(later => later) == spectrum.points
    invariant out == with_endings(chosen.header.lines() + [chosen.header.data_start.bytes()] + data)
    invariant is_data_for(data, done, chosen.is_y_only)

    line = data_line(points, chosen.is_y_only)
    out.add("{line}\r\n")
    proof one_more_data_line(data, done, line, points, chosen.is_y_only)
    spec data += [line.bytes]
    spec done += points
  }

  out.add("{chosen.header.data_end.line()}\r\n")
  proof file_describes(out, spectrum, chosen.header, data, chosen.is_y_only)
  out
}

fn data_line(points: [Point], is_y_only: Bool) -> Text {
  proved require points.size > 0
  claim result == texts_of(points, is_y_only).join(", ") + if is_y_only { "," } else { "" }

  proof counts_joined(points)
  proof pairs_joined(points)
  if is_y_only { return points.map(point => "{point.count.text},").join(" ") }
  points.map(point => "{point.energy.text}, {point.count.text}").join(", ")
}
