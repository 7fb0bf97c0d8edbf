// What the text of an EMSA/MAS file means. Only claims use this, to judge the code in emsa.stet.
import ./axis
import ./header_text { declares_size, has_datatype, is_blank, is_usable, numeral_for }
import ./layout
import ./numeral
import ./required { Required }
import ./spectrum { Point, Spectrum, are_on_axis, energies_of }
import ./unit_text

pub spec fn is_acceptable(lines: [[u8]], required: Required) -> Bool {
  start(lines) < end(lines) < lines.size
    and (every line in lines[..start(lines)] { may_be_in_header(line) })
    and required.is_met_by(header_text.keywords(header(lines)))
    and is_usable(header(lines))
    and not unit_text.is_mixed(header(lines), "")
    and is_data(data(lines), header(lines))
    and declares_size(header(lines), point_count(data(lines), header(lines)))
    and every line in lines[end(lines) + 1..] { may_follow_data(line) }
}

// The text has this spectrum's optional lines, names and points. It agrees with any column's name
// and meets any list that the spectrum does.
pub spec fn describes(text: [u8], spectrum: Spectrum) -> Bool {
  lines = lines_in(text)
  has_datatype(header(lines), "Y") == axis.is_evenly_spaced(energies_of(spectrum.points))
    and has_points(data(lines), header(lines), spectrum.points)
    and layout.other_lines(header(lines)) == layout.other_lines(spectrum.header.lines())
    and header_text.keeps_names(spectrum.header.lines(), header(lines))
    and (every column_name: [u8] {
      if unit_text.is_mixed(header(lines), column_name) {
        unit_text.is_mixed(spectrum.header.lines(), column_name)
      }
    })
    and every required: Required {
      if required.is_met_by(header_text.keywords(spectrum.header.lines())) {
        is_acceptable(lines, required)
      }
    }
}

// The data has just these points, in this order. What's written is spelled as they are.
pub spec fn has_points(data_lines: [[u8]], header_lines: [[u8]], points: [Point]) -> Bool {
  if has_datatype(header_lines, "XY") {
    words(data_lines) == paired_texts(points)
  } else {
    words(data_lines) == count_texts(points) and are_on_axis(points, header_lines)
  }
}

pub spec fn paired_texts(points: [Point]) -> [[u8]] {
  claim result.size == 2 * points.size
  claim every at, point in points {
    result[2 * at] == point.energy.text and result[2 * at + 1] == point.count.text
  }

  last = points.last() else return []
  paired_texts(points[..points.size - 1]) + [last.energy.text.bytes, last.count.text.bytes]
}

pub spec fn count_texts(points: [Point]) -> [[u8]] { points.map(point => point.count.text.bytes) }

// Lines end with CR LF, LF or CR. A byte-order mark and a final Ctrl-Z aren't part of one.
pub spec fn lines_in(text: [u8]) -> [[u8]] {
  opaque
  unified = (text.strip_suffix("\u{1a}") else text).replace("\r\n", "\n").replace("\r", "\n")
  (unified.strip_prefix("\u{feff}") else unified).line_list()
}

pub spec fn start(lines: [[u8]]) -> Int { position_of(lines, "SPECTRUM") }

pub spec fn end(lines: [[u8]]) -> Int { position_of(lines, "ENDOFDATA") }

pub spec fn position_of(lines: [[u8]], keyword: [u8]) -> Int {
  lines.find_where(line => has_keyword(line, keyword)) else lines.size
}

// The header's lines in the file's own order, without any checksum.
pub spec fn header(lines: [[u8]]) -> [[u8]] { kept(lines[..start(lines)]) }

pub spec fn kept(lines: [[u8]]) -> [[u8]] {
  header_text.carried(lines.filter(line => not is_blank(line)).map(line => unindented(line)))
}

pub spec fn data(lines: [[u8]]) -> [[u8]] {
  if start(lines) < end(lines) { lines[start(lines) + 1..end(lines)] } else { [] }
}

pub spec fn may_be_in_header(line: [u8]) -> Bool {
  is_blank(line) or header_text.is_valid(unindented(line))
}

pub spec fn may_follow_data(line: [u8]) -> Bool {
  is_blank(line) or has_keyword(line, "CHECKSUM") or has_keyword(line, "CRC32C")
}

pub spec fn has_keyword(line: [u8], keyword: [u8]) -> Bool {
  header_text.is_valid(unindented(line)) and header_text.keyword(unindented(line)) == keyword
}

pub spec fn unindented(line: [u8]) -> [u8] { line.trim_start_chars(ascii_set(" \t\n\r\u{c}")) }

pub spec fn is_data(data_lines: [[u8]], header_lines: [[u8]]) -> Bool {
  (every line in data_lines { is_data_line(line) })
    and if has_datatype(header_lines, "XY") {
      every line in data_lines { words_in(line).size % 2 == 0 }
    } else {
      has_datatype(header_lines, "Y")
        and numeral_for(header_lines, "OFFSET") is not none
        and numeral_for(header_lines, "XPERCHAN") is not none
    }
}

pub spec fn point_count(data_lines: [[u8]], header_lines: [[u8]]) -> Int {
  if has_datatype(header_lines, "XY") { words(data_lines).size / 2 } else { words(data_lines).size }
}

pub spec fn words(data_lines: [[u8]]) -> [[u8]] { data_lines.flat_map(line => words_in(line)) }

pub spec fn words_in(line: [u8]) -> [[u8]] { fields(line).flat_map(field => field.word_list()) }

pub spec fn is_data_line(line: [u8]) -> Bool {
  every field in fields(line) { is_field(field) }
}

pub spec fn is_field(field: [u8]) -> Bool {
  not is_blank(field) and every word in field.word_list() { numeral.is_valid(word) }
}

// A line may end with a comma.
pub spec fn fields(line: [u8]) -> [[u8]] {
  if is_blank(line) { [] } else { (line.trim().strip_suffix(",") else line.trim()).parts(',') }
}
