// What header lines mean, in either format. Only claims use this, to judge the code.
import ./numeral

// What `trim` takes off.
pub const spaces = ascii_set(" \t\n\r\u{c}")

pub spec fn is_valid(line: [u8]) -> Bool {
  is_one_line(line)
    and line.starts_with("#")
    and keyword(line).size > 0
    and (line.has(':') or is_marker(keyword(line)))
}

pub spec fn is_one_line(text: [u8]) -> Bool {
  every byte in text { byte != '\n' and byte != '\r' }
}

pub spec fn is_blank(text: [u8]) -> Bool {
  opaque
  every char in utf8_chars(text) { is_blank_char(char) }
}

pub proof fn visible_start(text: [u8]) {
  require text.size > 0, ' ' < text[0] < 0x80
  claim not is_blank(text)
}

// Has no space, line break or other control character.
pub spec fn is_word(text: [u8]) -> Bool {
  every byte in text { byte > ' ' }
}

pub spec fn label(line: [u8]) -> [u8] { line.cut(':').0 }

pub spec fn rest(line: [u8]) -> [u8] { line.cut(':').1 else "" }

// The whole label, unit included, in capitals and without its blanks.
pub spec fn full_name(line: [u8]) -> [u8] {
  opaque
  label(line).filter(byte => not spaces.has(byte)).map(byte => byte.upper_ascii())
}

pub spec fn keyword(line: [u8]) -> [u8] {
  opaque
  keyword_of(label(line).strip_prefix("#") else "")
}

// A keyword is the whole name, less its unit and the blanks around that. A name can't start with a
// blank. A marker has no unit, so a name that only begins with one is a keyword as a whole.
pub spec fn keyword_of(name: [u8]) -> [u8] {
  opaque
  if name.starts_with(" ") or name.starts_with("\t") { return "" }
  whole = name.map(byte => byte.upper_ascii()).trim_end_chars(spaces)
  bare = whole[..unit_start(whole)].trim_end_chars(spaces)
  if is_marker(bare) { whole } else { bare }
}

// The unit is everything from the first dash on, or else a last word that's a known unit.
pub spec fn unit_start(name: [u8]) -> Int {
  opaque

  claim 0 <= result <= name.size

  match (name.find('-'), name.find_last_where(byte => byte == ' ' or byte == '\t')) {
    (some(dash), _) => dash
    (none, some(blank)) if is_unit(name[blank + 1..]) => blank
    else => name.size
  }
}

// The label is # and this keyword, in any case, followed by nothing but blanks and a unit.
pub spec fn spells(label: [u8], keyword: [u8]) -> Bool {
  opaque
  name = (label.strip_prefix("#") else "").map(byte => byte.upper_ascii())
  after = name.strip_prefix(keyword) else return false
  unit = after.trim()
  unit.size == 0 or unit.starts_with("-") or is_unit(unit) and spaces.has(after[0])
}

// The units that need no dash, in capitals. Each may be in round brackets.
pub spec fn is_unit(word: [u8]) -> Bool {
  opaque
  symbols: [[u8]] = ["EV", "KEV", "KV", "NA", "UA", "S", "MS", "NM", "UM", "MM", "CM", "DG", "MR"]
  any symbol in symbols { word == symbol or word == "(" + symbol + ")" }
}

// The lines just before and just after the data.
pub spec fn is_marker(name: [u8]) -> Bool { name == "SPECTRUM" or name == "ENDOFDATA" }

// Every keyword but a marker or a checksum is carried along in its place.
pub spec fn is_carried(name: [u8]) -> Bool {
  not (is_marker(name) or name == "CHECKSUM" or name == "CRC32C")
}

pub spec fn carried(lines: [[u8]]) -> [[u8]] { lines.filter(line => is_carried(keyword(line))) }

// The value on each line that has this keyword.
pub spec fn values(lines: [[u8]], name: [u8]) -> [[u8]] {
  lines.filter(line => keyword(line) == name).map(line => rest(line).trim())
}

// The lines that have none of these keywords, in their order.
pub spec fn without(lines: [[u8]], names: [[u8]]) -> [[u8]] {
  lines.filter(line => not names.has(keyword(line)))
}

// Apart from those with this keyword, the lines are the same, byte for byte and in order.
pub spec fn changes_only(before: [[u8]], after: [[u8]], name: [u8]) -> Bool {
  every names: [[u8]] {
    if names.has(name) { without(after, names) == without(before, names) }
  }
}

// Each line is still there under its name, or has become one with another that has the same name.
pub spec fn keeps_names(before: [[u8]], after: [[u8]]) -> Bool {
  opaque
  every line in before {
    any kept in after { is_named_alike(kept, line) }
  }
}

pub proof fn names_stay_kept(first: [[u8]], second: [[u8]], third: [[u8]]) {
  require keeps_names(first, second), keeps_names(second, third)
  claim keeps_names(first, third)
}

pub spec fn has_one_name(lines: [[u8]], name: [u8]) -> Bool {
  opaque
  every first in lines {
    every other in lines {
      if keyword(first) == name and keyword(other) == name { is_named_alike(first, other) }
    }
  }
}

pub spec fn is_named_alike(first: [u8], second: [u8]) -> Bool {
  keyword(first) == keyword(second) and full_name(first) == full_name(second)
}

// The keywords of a file that has these lines before its SPECTRUM line.
pub spec fn keywords(lines: [[u8]]) -> [[u8]] {
  lines.map(line => keyword(line)) + ["SPECTRUM", "ENDOFDATA"]
}

// The keyword now has this value, unless it had several, and every other has the values that it
// had.
pub spec fn sets_only(before: [[u8]], after: [[u8]], name: [u8], value: [u8]) -> Bool {
  (values(before, name).size > 1 or values(after, name) == [value])
    and keeps_other_values(before, after, name)
}

pub spec fn keeps_other_values(before: [[u8]], after: [[u8]], name: [u8]) -> Bool {
  every other: Text {
    other == name or values(after, other) == values(before, other)
  }
}

// Each NPOINTS line gives the number of points that there are.
pub spec fn declares_size(lines: [[u8]], points: Int) -> Bool {
  every value in values(lines, "NPOINTS") { numeral.whole(value) == points }
}

// No keyword that says how to read the data is repeated, and a line has room for a point.
pub spec fn is_usable(lines: [[u8]]) -> Bool {
  values(lines, "NPOINTS").size <= 1
    and values(lines, "NCOLUMNS").size <= 1
    and values(lines, "DATATYPE").size <= 1
    and values(lines, "XPERCHAN").size <= 1
    and values(lines, "OFFSET").size <= 1
    and every value in values(lines, "NCOLUMNS") { (numeral.whole(value) else 0) >= 1 }
}

pub spec fn has_datatype(lines: [[u8]], name: [u8]) -> Bool {
  values(lines, "DATATYPE") is [value] and value.equals_no_case_ascii(name)
}

// Returns none unless just one line has the keyword, and its value is a numeral.
pub spec fn numeral_for(lines: [[u8]], name: [u8]) -> [u8]? {
  if values(lines, name) is [value] and numeral.is_valid(value) { value } else { none }
}

proof fn without_twice(lines: [[u8]], few: [[u8]], many: [[u8]]) {
  require every name in few { many.has(name) }
  claim without(without(lines, few), many) == without(lines, many)
}

pub proof fn without_more(before: [[u8]], after: [[u8]], few: [[u8]], many: [[u8]]) {
  require without(after, few) == without(before, few), every name in few { many.has(name) }
  claim without(after, many) == without(before, many)

  without_twice(before, few, many)
  without_twice(after, few, many)
}

proof fn values_without(lines: [[u8]], names: [[u8]], other: [u8]) {
  require not names.has(other)
  claim values(without(lines, names), other) == values(lines, other)
}

pub proof fn other_values_stay(before: [[u8]], after: [[u8]], names: [[u8]], other: [u8]) {
  require without(after, names) == without(before, names), not names.has(other)
  claim values(after, other) == values(before, other)

  values_without(before, names, other)
  values_without(after, names, other)
}
