part of emsa

// Lines

spec fn with_endings(lines: [[u8]]) -> [u8] { lines.flat_map(line => line + "\r\n") }

spec fn with_line_feeds(lines: [[u8]]) -> [u8] { lines.flat_map(line => line + "\n") }

proof fn endings_are_unified(lines: [[u8]]) {
  require every line in lines { header_text.is_one_line(line) }
  claim with_endings(lines).replace("\r\n", "\n") == with_line_feeds(lines)
  claim not with_line_feeds(lines).has('\r') and with_line_feeds(lines).line_list() == lines

  if lines.size == 0 { return }
  first = lines[0]
  endings_are_unified(lines[1..])
  prove with_endings(lines) == first + "\r\n" + with_endings(lines[1..])
  prove with_line_feeds(lines) == first + "\n" + with_line_feeds(lines[1..])
  prove with_endings(lines).find_bytes("\r\n") == first.size
  prove with_line_feeds(lines).find_or_end('\n') == first.size
}

proof fn lines_read_back(lines: [[u8]]) {
  require lines.size > 0,
    lines[0].starts_with("#"),
    every line in lines { header_text.is_one_line(line) }
  claim emsa_text.lines_in(with_endings(lines)) == lines
  claim with_endings(lines).starts_with("#")

  endings_are_unified(lines)
  prove with_endings(lines) == lines[0] + "\r\n" + with_endings(lines[1..])
  prove with_line_feeds(lines).replace("\r", "\n") == with_line_feeds(lines)
}

// Data

spec fn texts_of(points: [Point], is_y_only: Bool) -> [[u8]] {
  if is_y_only { count_texts(points) } else { paired_texts(points) }
}

proof fn counts_joined(points: [Point]) {
  require points.size > 0
  claim points.map(point => point.count.text.bytes + ",").join(" ")
    == count_texts(points).join(", ") + ","
}

proof fn pairs_joined(points: [Point]) {
  require points.size > 0
  claim points.map(point => point.energy.text.bytes + ", " + point.count.text.bytes).join(", ")
    == paired_texts(points).join(", ")

  if points.size > 1 { pairs_joined(points[..points.size - 1]) }
}

spec fn is_numeral_byte(byte: u8) -> Bool { numeral.is_digit(byte) or "+-.eE".bytes.has(byte) }

proof fn field_reads_back(word: [u8], field: [u8]) {
  require numeral.is_valid(word), field == word or field == " " + word
  claim field.word_list() == [word] and emsa_text.is_field(field) and not field.has(',')

  numeral.is_one_word(word)
  header_text.visible_start(word)
}

proof fn fields_read_back(numerals: [[u8]]) {
  require numerals.size > 0, every word in numerals { numeral.is_valid(word) }

  spec line = numerals.join(", ")
  claim line.parts(',').flat_map(field => field.word_list()) == numerals
  claim every field in line.parts(',') { emsa_text.is_field(field) }
  claim line.size > 0 and is_numeral_byte(line[0]) and is_numeral_byte(line[line.size - 1])
  claim header_text.is_one_line(line)

  last = numerals[numerals.size - 1]
  numeral.is_one_word(last)
  if numerals.size == 1 {
    field_reads_back(last, last)
  } else {
    before = numerals[..numerals.size - 1]
    fields_read_back(before)
    field_reads_back(last, " " + last)
    prove line == before.join(", ") + [','] + (" " + last)
    parts_join(before.join(", "), ',', " " + last)
  }
}

spec fn is_written_line(line: [u8], is_y_only: Bool) -> Bool {
  is_data_line(line)
    and (is_y_only or words_in(line).size % 2 == 0)
    and header_text.is_one_line(line)
    and not header_text.is_valid(emsa_text.unindented(line))
}

spec fn is_data_for(data: [[u8]], points: [Point], is_y_only: Bool) -> Bool {
  opaque
  words(data) == texts_of(points, is_y_only)
    and every line in data { is_written_line(line, is_y_only) }
}

proof fn data_line_reads_back(line: [u8], points: [Point], is_y_only: Bool) {
  require points.size > 0,
    line == texts_of(points, is_y_only).join(", ") + if is_y_only { "," } else { "" }
  claim words_in(line) == texts_of(points, is_y_only) and is_written_line(line, is_y_only)

  numerals = texts_of(points, is_y_only)
  prove every at in 0..numerals.size { numeral.is_valid(numerals[at]) } by {
    point = points[if is_y_only { at } else { at / 2 }]
    prove numerals[at] == point.energy.text or numerals[at] == point.count.text
  }

  fields_read_back(numerals)
  header_text.visible_start(line)
  prove line.trim() == line and emsa_text.unindented(line) == line
  prove emsa_text.fields(line) == numerals.join(", ").parts(',')
}

proof fn paired_texts_join(first: [Point], second: [Point]) {
  claim paired_texts(first + second) == paired_texts(first) + paired_texts(second)

  if second.size > 0 { paired_texts_join(first, second[..second.size - 1]) }
}

proof fn one_more_data_line(
  data: [[u8]],
  done: [Point],
  line: [u8],
  points: [Point],
  is_y_only: Bool,
) {
  require is_data_for(data, done, is_y_only), points.size > 0
  require line == texts_of(points, is_y_only).join(", ") + if is_y_only { "," } else { "" }
  claim is_data_for(data + [line], done + points, is_y_only)

  data_line_reads_back(line, points, is_y_only)
  paired_texts_join(done, points)
}

// The whole file

spec fn file_of(header: Header, data: [[u8]]) -> [[u8]] {
  header.lines() + [header.data_start.bytes()] + data + [header.data_end.bytes()]
}

spec fn is_written_entry(line: [u8], keyword: [u8]) -> Bool {
  header_text.is_valid(line)
    and header_text.keyword(line) == keyword
    and emsa_text.unindented(line) == line
    and not header_text.is_blank(line)
}

proof fn entry_reads_back(entry: Entry) { claim is_written_entry(entry.bytes(), entry.keyword) }

proof fn sections_are_found(header: Header, data: [[u8]], is_y_only: Bool) {
  require every line in data { is_written_line(line, is_y_only) }

  spec lines = file_of(header, data)
  claim emsa_text.lines_in(with_endings(lines)) == lines
  claim with_endings(lines).starts_with("#")
  claim emsa_text.start(lines) == header.entries.size and emsa_text.end(lines) == lines.size - 1
  claim emsa_text.header(lines) == header.lines() and emsa_text.data(lines) == data
  claim every line in header.lines() { emsa_text.may_be_in_header(line) }

  size = header.entries.size
  prove every at in 0..size { is_written_entry(lines[at], header.entries[at].keyword) } by {
    entry_reads_back(header.entries[at])
  }

  entry_reads_back(header.data_start)
  entry_reads_back(header.data_end)
  prove lines[size] == header.data_start.bytes()
    and lines[lines.size - 1] == header.data_end.bytes()
  prove every at in size + 1..lines.size - 1 { is_written_line(lines[at], is_y_only) }
  lines_read_back(lines)
  prove lines[..size] == header.lines()
  prove header.lines().filter(line => not header_text.is_blank(line)) == header.lines()
  prove header.lines().map(line => emsa_text.unindented(line)) == header.lines()
  header.is_all_carried()
}

proof fn file_describes(
  text: [u8],
  spectrum: Spectrum,
  header: Header,
  data: [[u8]],
  is_y_only: Bool,
) {
  require text == with_endings(file_of(header, data)), is_data_for(data, spectrum.points, is_y_only)
  require layout.corrects_only(spectrum.header, header),
    layout.suits(header.lines(), spectrum.points, is_y_only)
  require header_text.is_usable(header.lines()),
    header_text.declares_size(header.lines(), spectrum.points.size)
  claim emsa_text.describes(text, spectrum) and text.starts_with("#")

  sections_are_found(header, data, is_y_only)
  layout.corrections_keep_other_lines(spectrum.header, header)
  layout.corrections_keep_names(spectrum.header, header)
  layout.corrections_keep_units_unmixed(spectrum.header, header)
  prove header_text.has_datatype(header.lines(), "XY") != is_y_only
  prove emsa_text.point_count(data, header.lines()) == spectrum.points.size
  prove every required: Required {
    if required.is_met_by(header_text.keywords(spectrum.header.lines())) {
      emsa_text.is_acceptable(file_of(header, data), required)
    }
  } by {
    layout.corrections_keep_order(spectrum.header, header, required)
  }
}
