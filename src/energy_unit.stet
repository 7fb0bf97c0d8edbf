// Finds and changes the words that state eV or keV, and refuses a file whose units are mixed.
part proofs/energy_unit

import ./header { Entry, Header }
import ./refusal { Refusal }
import ./unit_text { first_word_size, is_letter, is_unit_word }

pub table Unit | symbol: Str {
  ev           | "eV"
  kev          | "keV"
}

pub fn Unit.parse(word: [u8]) -> Unit? {
  Unit.all.first_where(unit => word.equals_no_case_ascii(unit.symbol))
}

// The column's name is empty unless the file is a CSV that has one.
pub fn check(header: Header, column_name: Str) {
  claim fails == unit_text.is_mixed(header.lines(), column_name)

  in_ev = place_stating(:ev, header, column_name)
  in_kev = place_stating(:kev, header, column_name)
  (place, unit) = match (in_ev, in_kev) {
    (some(first), some(second)) => fail Refusal.mixed_units(first, second)
    (some(first), none) => (first, Unit.ev)
    (none, some(first)) => (first, Unit.kev)
    (none, none) => return
  }

  if header.entries.first_where(entry => has_other_unit(entry)) is some(entry) {
    fail Refusal.other_unit(place, unit.symbol, entry.keyword)
  }
}

// A dash alone isn't a unit.
fn has_other_unit(entry: Entry) -> Bool {
  claim result == unit_text.has_other_unit(entry.bytes())

  if entry.keyword is not "OFFSET" | "XPERCHAN" { return false }
  name = entry.full_name()
  name != "#{entry.keyword}" and name != "#{entry.keyword}-" and stated_by(entry) is none
}

// Names the first place that states the unit, for the user.
fn place_stating(unit: Unit, header: Header, column_name: Str) -> Text? {
  claim (result is not none) == unit_text.is_stated(unit.symbol, header.lines(), column_name)

  if header.entries.first_where(entry => stated_by(entry) == unit) is some(entry) {
    return "#{entry.keyword}"
  }

  if stated_in(column_name) == unit { "the energy column" } else { none }
}

// Returns the unit that XUNITS states, on any of its lines.
pub fn of_energies(header: Header) -> Unit? {
  claim (result is not none) == unit_text.has_own_unit(header.lines())
  claim if result is some(unit) { unit_text.is_own_unit(unit.symbol, header.lines()) }

  for entry in header.entries {
    if entry.keyword == "XUNITS" and stated_by(entry) is some(unit) { return unit }
  }

  none
}

fn stated_by(entry: Entry) -> Unit? {
  claim every unit: Unit {
    (result == unit) == unit_text.line_states(entry.bytes(), unit.symbol)
  }

  match entry.keyword {
    "XUNITS" => stated_in(entry.rest)
    "OFFSET" | "XPERCHAN" => stated_in(entry.label)
    else => none
  }
}

pub fn stated_in(place: Str) -> Unit? {
  claim every unit: Unit { (result == unit) == unit_text.states(place, unit.symbol) }

  find_word(place)?.unit
}

// Replaces the word that states a unit, if there is one, and keeps the rest.
pub fn restated(place: Str, unit: Unit) -> Text {
  claim if unit_text.states(place, "eV") or unit_text.states(place, "keV") {
    unit_text.states(result, unit.symbol)
  } else {
    result == place
  }

  claim result.has(':') == place.has(':')

  proof symbol_is_stated(place, unit.symbol)
  proof colons_stay(place, unit.symbol)
  word = find_word(place) else return place
  "{word.before}{unit.symbol}{word.after}"
}

// Other text can change what the word means, as in "µeV" or "10 eV/channel". So it's ambiguous
// unless it's all of the place, or alone in a pair of brackets.
pub fn is_ambiguous(place: Str) -> Bool {
  claim result == unit_text.is_ambiguous(place)

  word = find_word(place) else return false
  left = word.before.trim()
  right = word.after.trim()
  not (left.is_empty() and right.is_empty()
    or left.ends_with("(") and right.starts_with(")")
    or left.ends_with("[") and right.starts_with("]"))
}

// The word that states a unit, with all that comes before and after it.
type UnitWord { before: Str, unit: Unit, after: Str }

// Only the first eV or keV counts, so "keV (was eV)" states keV.
fn find_word(place: Str) -> UnitWord? {
  claim every unit: Unit {
    (result?.unit == unit) == unit_text.states(place, unit.symbol)
  }

  claim match result {
    some(word) => unit_text.around_unit(place) == (word.before.bytes, word.after.bytes)
    none => unit_text.around_unit(place) is none
  }

  words = place.bytes.split_where(byte => not byte.is_letter())
  var start = 0
  for at, word in words {
    invariant 0 <= start
    invariant if at < words.size {
      start <= place.size
        and words[at..] == words_of(place.bytes[start..])
        and has_no_unit_before(place, start)
    } else {
      unit_text.around_unit(place) is none
    }

    proof first_word_splits(place.bytes[start..])
    end = start + word.size
    if Unit.parse(word) is some(unit) {
      return UnitWord { before: place[..start], unit, after: place[end..] }
    }

    start = end + 1
  }

  none
}
