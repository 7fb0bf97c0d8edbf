// What a file says about the unit of its energies. Only claims use this, to judge the code in
// energy_unit.stet.
import ./header_text { keyword, label, rest }

// The column's name is empty unless the file is a CSV that has one.
pub spec fn is_mixed(lines: [[u8]], column_name: [u8]) -> Bool {
  is_stated("eV", lines, column_name) and is_stated("keV", lines, column_name)
}

pub spec fn is_stated(unit: [u8], lines: [[u8]], column_name: [u8]) -> Bool {
  states(column_name, unit) or any line in lines { line_states(line, unit) }
}

// The only words in a label are its keyword's and its unit's, and neither of these keywords is a
// unit.
pub spec fn line_states(line: [u8], unit: [u8]) -> Bool {
  opaque
  keyword(line) == "XUNITS" and states(rest(line), unit)
    or (keyword(line) == "OFFSET" or keyword(line) == "XPERCHAN") and states(label(line), unit)
}

// A place states the first of its words that's eV or keV. A word is a whole run of letters.
pub spec fn states(place: [u8], unit: [u8]) -> Bool {
  opaque
  words = place.split_where(byte => not ('A' <= byte.upper_ascii() <= 'Z'))
  words.find_where(word => word.equals_no_case_ascii("eV") or word.equals_no_case_ascii("keV"))
      is some(at)
    and words[at].equals_no_case_ascii(unit)
}
