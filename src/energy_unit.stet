// Finds and changes the words that state eV or keV, and refuses a file whose units are mixed.
part proofs/energy_unit

import ./header { Entry, Header }
import ./refusal { Refusal }
import ./unit_text { first_word_size, is_letter, is_unit_word }

pub table Unit | symbol: Str {
  ev           | "eV"
  kev          | "keV"
}

pub fn Unit.parse(word: [u8]) -> Unit? {
  if word.equals_no_case_ascii("eV") { return :ev }
  if word.equals_no_case_ascii("keV") { :kev } else { none }
}

// The column's name is empty unless the file is a CSV that has one.
pub fn check(header: Header, column_name: Str) {
  claim fails == unit_text.is_mixed(header.lines(), column_name)

  in_ev = place_stating("eV", header, column_name)
  in_kev = place_stating("keV", header, column_name)
  (place, unit) = match (in_ev, in_kev) {
    (some(first), some(second)) => fail Refusal.mixed_units(first, second)
    (some(first), none) => (first, Unit.ev)
    (none, some(first)) => (first, Unit.kev)
    (none, none) => return
  }

  if header.entries.first_where(entry => has_other_unit(entry)) is some(entry) {
    fail Refusal.other_unit(place, unit.symbol, entry.keyword)
  }
}

// A dash alone isn't a unit.
fn has_other_unit(entry: Entry) -> Bool {
  claim result == unit_text.has_other_unit(entry.bytes())

  if entry.keyword is not "OFFSET" | "XPERCHAN" { return false }
  name = entry.full_name()
  name != "#{entry.keyword}" and name != "#{entry.keyword}-" and not states_a_unit(entry.label)
}

// Names the first place that states the unit, for the user.
fn place_stating(unit: Str, header: Header, column_name: Str) -> Text? {
  claim (result is not none) == unit_text.is_stated(unit, header.lines(), column_name)

  if header.entries.first_where(entry => entry_states(entry, unit)) is some(entry) {
    return "#{entry.keyword}"
  }

  if states(column_name, unit) { "the energy column" } else { none }
}

fn entry_states(entry: Entry, unit: Str) -> Bool {
  claim result == unit_text.line_states(entry.bytes(), unit)

  match entry.keyword {
    "XUNITS" => states(entry.rest, unit)
    "OFFSET" | "XPERCHAN" => states(entry.label, unit)
    else => false
  }
}

pub fn states_a_unit(place: Str) -> Bool { states(place, "eV") or states(place, "keV") }

// Only the first eV or keV counts, so "keV (was eV)" states keV.
fn states(place: Str, unit: Str) -> Bool {
  claim result == unit_text.states(place, unit)

  for word in place.bytes.split_where(byte => not byte.is_letter()) {
    if Unit.parse(word) is not none { return word.equals_no_case_ascii(unit) }
  }

  false
}

// Replaces the word that states a unit, if there is one, and keeps the rest.
pub fn restated(place: Str, unit: Unit) -> Text {
  claim if unit_text.states(place, "eV") or unit_text.states(place, "keV") {
    unit_text.states(result, unit.symbol)
  } else {
    result == place
  }

  claim result.has(':') == place.has(':')

  proof symbol_is_stated(place, unit.symbol)
  proof colons_stay(place, unit.symbol)
  (before, after) = around_unit(place) else return place
  "{before}{unit.symbol}{after}"
}

// Returns all that comes before and after the word that states a unit, if there is one.
fn around_unit(place: Str) -> (Str, Str)? {
  claim match result {
    some((before, after)) => unit_text.around_unit(place) == (before.bytes, after.bytes)
    none => unit_text.around_unit(place) is none
  }

  words = place.bytes.split_where(byte => not byte.is_letter())
  var start = 0
  for at, word in words {
    invariant 0 <= start
    invariant if at < words.size {
      start <= place.size
        and words[at..] == words_of(place.bytes[start..])
        and has_no_unit_before(place, start)
    } else {
      unit_text.around_unit(place) is none
    }

    proof first_word_splits(place.bytes[start..])
    end = start + word.size
    if Unit.parse(word) is not none { return (place[..start], place[end..]) }
    start = end + 1
  }

  none
}

// Other text can change what the word means, as in "µeV" or "10 eV/channel". So to be relied on,
// it has to be all of the place, or alone in a pair of brackets.
pub fn is_qualified(place: Str) -> Bool {
  claim result == unit_text.is_qualified(place)

  (before, after) = around_unit(place) else return false
  left = before.trim()
  right = after.trim()
  not (left.is_empty() and right.is_empty()
    or left.ends_with("(") and right.starts_with(")")
    or left.ends_with("[") and right.starts_with("]"))
}

// Returns the unit that XUNITS states, on any of its lines.
pub fn of_energies(header: Header) -> Unit? {
  claim (result is not none) == unit_text.has_own_unit(header.lines())
  claim if result is some(unit) { unit_text.is_own_unit(unit.symbol, header.lines()) }

  if xunits_states(header, "eV") { return :ev }
  if xunits_states(header, "keV") { :kev } else { none }
}

fn xunits_states(header: Header, unit: Str) -> Bool {
  claim result == unit_text.is_own_unit(unit, header.lines())

  header.entries.any(entry => entry.keyword == "XUNITS" and states(entry.rest, unit))
}
