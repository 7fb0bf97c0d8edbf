// Gives a spectrum's energies in the unit that the user asks for with --unit.
part proofs/rescale

import ./energy_unit { Unit, restated }
import ./header { Entry, Header }
import ./header_text { keyword, rest, values }
import ./number { Number }
import ./numeral
import ./refusal { Refusal }
import ./spectrum { Point, Spectrum }
import ./unit_text { is_own_unit, line_states }

// Each energy is the same quantity, and each count has the same spelling and place.
pub spec fn has_same_quantities(before: Spectrum, after: Spectrum) -> Bool {
  after.points.size == before.points.size and every at, point in before.points {
    after.points[at].count.text == point.count.text
      and unit_text.same_quantity(
        point.energy.text,
        before.header.lines(),
        after.points[at].energy.text,
        after.header.lines(),
      )
  }
}

// Each OFFSET or XPERCHAN value that has a digit is a number, and is the same quantity afterwards.
pub spec fn has_same_axis(before: [[u8]], after: [[u8]]) -> Bool {
  after.size == before.size and every at, line in before {
    if gives_axis_amount(line) {
      numeral.is_valid(rest(line).trim())
        and numeral.is_valid(rest(after[at]).trim())
        and unit_text.same_quantity(rest(line).trim(), before, rest(after[at]).trim(), after)
    }
  }
}

// Just these headers are accepted.
pub spec fn can_be_in(unit: Unit, lines: [[u8]]) -> Bool {
  unit_text.has_plain_unit(lines)
    and (is_own_unit(unit.symbol, lines) or every line in lines { can_be_rescaled(line) })
}

spec fn can_be_rescaled(line: [u8]) -> Bool {
  not gives_axis_amount(line) or numeral.is_valid(rest(line).trim())
}

spec fn gives_axis_amount(line: [u8]) -> Bool {
  (keyword(line) == "OFFSET" or keyword(line) == "XPERCHAN")
    and any byte in rest(line) { numeral.is_digit(byte) }
}

// Every line keeps its keyword and its place, and only these three may change.
pub spec fn keeps_other_lines(before: [[u8]], after: [[u8]]) -> Bool {
  after.size == before.size and every at, line in before {
    keyword(after[at]) == keyword(line) and (after[at] == line or has_energy_unit(keyword(line)))
  }
}

spec fn has_energy_unit(name: [u8]) -> Bool {
  name == "XUNITS" or name == "OFFSET" or name == "XPERCHAN"
}

// Returns the spectrum in this unit, and whether it had to be rescaled for that.
pub fn in_unit(take original: Spectrum, unit: Unit) -> (Spectrum, Bool) {
  spec lines = (old original).header.lines()
  claim succeeds == can_be_in(unit, lines)
  claim if succeeds { result.1 == not is_own_unit(unit.symbol, lines) }
  claim if succeeds { is_own_unit(unit.symbol, result.0.header.lines()) }
  claim if succeeds { has_same_quantities(old original, result.0) }
  claim if succeeds { keeps_other_lines(lines, result.0.header.lines()) }
  claim if succeeds {
    if result.1 { has_same_axis(lines, result.0.header.lines()) } else { result.0 == old original }
  }

  proof unit_text.own_unit_is_stated(lines)
  own = energy_unit.of_energies(original.header) else fail Refusal.no_energy_unit
  check_xunits(original.header)
  if own == unit { return (original, false) }

  header = header_in(original.header, unit)
  points = original.points.map(point => Point {
    energy: energy_in(point.energy, unit),
    count: point.count,
  })

  proof header_stays_usable(lines, header.lines())
  proof unit_text.own_unit_is_stated(header.lines())
  (Spectrum(header, points), true)
}

fn check_xunits(header: Header) {
  claim succeeds == every line in header.lines() {
    keyword(line) != "XUNITS" or not unit_text.is_ambiguous(rest(line))
  }

  for entry in header.entries {
    if entry.keyword == "XUNITS" and energy_unit.is_ambiguous(entry.rest) {
      fail Refusal.ambiguous_unit(entry.value())
    }
  }
}

fn header_in(original: Header, unit: Unit) -> Header {
  claim succeeds == every line in original.lines() { can_be_rescaled(line) }
  claim if succeeds { is_header_in(result.lines(), original.lines(), unit) }

  var header = copy original
  for at, entry in original.entries { header.replace_at(at, entry_in(entry, unit)) }

  proof entries_decide_lines(header, original, unit)
  header
}

// The energy is in the other of the two units.
fn energy_in(energy: Number, unit: Unit) -> Number {
  match unit {
    :ev => energy.times_thousand()
    :kev => energy.over_thousand()
  }
}

fn entry_in(entry: Entry, unit: Unit) -> Entry {
  claim succeeds == can_be_rescaled(entry.bytes())
  claim if succeeds { is_entry_in(result, entry, unit) }

  proof unit_text.states_one_at_most(restated(entry.label, unit))
  proof unit_text.states_one_at_most(restated(entry.rest, unit))
  match entry.keyword {
    "XUNITS" => entry.reworded(entry.label, restated(entry.rest, unit))
    // A unit that was left on one of these would contradict XUNITS, and from-csv would refuse it.
    "OFFSET" | "XPERCHAN" => entry.reworded(restated(entry.label, unit), value_in(entry, unit))
    else => entry
  }
}

// Returns all that follows the colon.
fn value_in(entry: Entry, unit: Unit) -> Text {
  spec has_digit = any byte in entry.rest.bytes { numeral.is_digit(byte) }
  claim succeeds == (not has_digit or numeral.is_valid(entry.rest.trim()))
  claim if succeeds and has_digit { is_value_in(result.trim(), entry.rest.trim(), unit) }

  if number.parse(entry.value()) is some(energy) {
    rescaled = energy_in(energy, unit)
    proof numeral.is_one_word(rescaled.text)
    return " {rescaled.text}"
  }

  // Left as it is, a value such as "8020,0" would be out by a factor of 1000.
  if entry.rest.bytes.any(byte => byte.is_digit()) {
    fail Refusal.bad_value(entry.keyword, entry.value(), "a number for --unit to rescale it")
  }

  entry.rest
}
