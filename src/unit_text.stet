// What a file says about the unit of its energies. Only claims use this, to judge the code in
// energy_unit.stet and rescale.stet.
import ./header_text { full_name, keyword, label, rest }
import ./numeral

// One place states eV or keV, and another has a different unit. The column's name is empty unless
// the file is a CSV that has one.
pub spec fn is_mixed(lines: [[u8]], column_name: [u8]) -> Bool {
  in_ev = is_stated("eV", lines, column_name)
  in_kev = is_stated("keV", lines, column_name)
  in_ev and in_kev or (in_ev or in_kev) and any line in lines { has_other_unit(line) }
}

// It's an OFFSET or XPERCHAN whose unit states neither eV nor keV. A dash alone isn't a unit.
pub spec fn has_other_unit(line: [u8]) -> Bool {
  opaque
  (keyword(line) == "OFFSET" or keyword(line) == "XPERCHAN")
    and full_name(line) != "#" + keyword(line)
    and full_name(line) != "#" + keyword(line) + "-"
    and not states(label(line), "eV")
    and not states(label(line), "keV")
}

pub spec fn is_stated(unit: [u8], lines: [[u8]], column_name: [u8]) -> Bool {
  states(column_name, unit) or any line in lines { line_states(line, unit) }
}

// The only words in a label are its keyword's and its unit's, and neither of these keywords is a
// unit.
pub spec fn line_states(line: [u8], unit: [u8]) -> Bool {
  opaque
  keyword(line) == "XUNITS" and states(rest(line), unit)
    or (keyword(line) == "OFFSET" or keyword(line) == "XPERCHAN") and states(label(line), unit)
}

// A place states the first of its words that's eV or keV. A word is a whole run of letters.
pub spec fn states(place: [u8], unit: [u8]) -> Bool {
  opaque
  words = place.split_where(byte => not ('A' <= byte.upper_ascii() <= 'Z'))
  words.find_where(word => word.equals_no_case_ascii("eV") or word.equals_no_case_ascii("keV"))
      is some(at)
    and words[at].equals_no_case_ascii(unit)
}

pub proof fn states_one_at_most(place: [u8]) {
  claim not (states(place, "eV") and states(place, "keV"))
}

// A file's own unit is the one that its XUNITS value states.
pub spec fn is_own_unit(unit: [u8], lines: [[u8]]) -> Bool {
  any line in lines { keyword(line) == "XUNITS" and states(rest(line), unit) }
}

pub spec fn has_own_unit(lines: [[u8]]) -> Bool {
  is_own_unit("eV", lines) or is_own_unit("keV", lines)
}

pub spec fn is_letter(byte: u8) -> Bool { 'A' <= byte.upper_ascii() <= 'Z' }

pub spec fn is_unit_word(word: [u8]) -> Bool {
  word.equals_no_case_ascii("eV") or word.equals_no_case_ascii("keV")
}

pub spec fn first_word_size(place: [u8]) -> Int {
  place.find_where(byte => not is_letter(byte)) else place.size
}

// All that comes before and after the word that states a unit, if there is one.
pub spec fn around_unit(place: [u8]) -> ([u8], [u8])? {
  decreases place.size

  end = first_word_size(place)
  if is_unit_word(place[..end]) { return ("", place[end..]) }
  if end == place.size { return none }
  (before, after) = try around_unit(place[end + 1..])
  (place[..end + 1] + before, after)
}

// The place states a unit by a word that isn't all of it, nor alone in a pair of brackets.
pub spec fn is_ambiguous(place: [u8]) -> Bool {
  opaque
  (before, after) = around_unit(place) else return false
  match (before.trim().last(), after.trim().first()) {
    (none, none) | (some('('), some(')')) | (some('['), some(']')) => false
    else => true
  }
}

// XUNITS states eV or keV, and no line of it could mean some multiple of that.
pub spec fn has_plain_unit(lines: [[u8]]) -> Bool {
  has_own_unit(lines)
    and every line in lines { keyword(line) != "XUNITS" or not is_ambiguous(rest(line)) }
}

// Each numeral is in the unit of its own file, which has these header lines. A keV is 1000 eV.
pub spec fn same_quantity(
  first: [u8],
  first_lines: [[u8]],
  second: [u8],
  second_lines: [[u8]],
) -> Bool {
  match (is_own_unit("keV", first_lines), is_own_unit("keV", second_lines)) {
    (false, true) => numeral.is_thousand_times(first, second)
    (true, false) => numeral.is_thousand_times(second, first)
    else => numeral.same_value(first, second)
  }
}

pub proof fn own_unit_is_stated(lines: [[u8]]) {
  claim if is_own_unit("eV", lines) { is_stated("eV", lines, "") }
  claim if is_own_unit("keV", lines) { is_stated("keV", lines, "") }
}
