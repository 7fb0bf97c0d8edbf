// Refuses a file that has its energies in both eV and keV. No unit is ever converted.
import ./header { Entry, Header }
import ./refusal { Refusal }
import ./unit_text

// The column's name is empty unless the file is a CSV that has one.
pub fn check(header: Header, column_name: Str) {
  claim fails == unit_text.is_mixed(header.lines(), column_name)

  in_ev = place_stating("eV", header, column_name) else return
  in_kev = place_stating("keV", header, column_name) else return
  fail Refusal.mixed_units(in_ev, in_kev)
}

// Names the first place that states the unit, for the user.
fn place_stating(unit: Str, header: Header, column_name: Str) -> Text? {
  claim (result is not none) == unit_text.is_stated(unit, header.lines(), column_name)

  if header.entries.first_where(entry => entry_states(entry, unit)) is some(entry) {
    return "#{entry.keyword}"
  }

  if states(column_name, unit) { "the energy column" } else { none }
}

fn entry_states(entry: Entry, unit: Str) -> Bool {
  claim result == unit_text.line_states(entry.bytes(), unit)

  match entry.keyword {
    "XUNITS" => states(entry.rest, unit)
    "OFFSET" | "XPERCHAN" => states(entry.label, unit)
    else => false
  }
}

pub fn states_a_unit(place: Str) -> Bool { states(place, "eV") or states(place, "keV") }

// Only the first eV or keV counts, so "keV (was eV)" states keV.
fn states(place: Str, unit: Str) -> Bool {
  claim result == unit_text.states(place, unit)

  for word in place.bytes.split_where(byte => not byte.is_letter()) {
    if word.equals_no_case_ascii("eV") or word.equals_no_case_ascii("keV") {
      return word.equals_no_case_ascii(unit)
    }
  }

  false
}
