part of rescale

spec fn other_symbol(unit: Unit) -> [u8] {
  if unit is :ev { "keV" } else { "eV" }
}

spec fn adds_no_other_unit(before: [[u8]], after: [[u8]]) -> Bool {
  if any line in after { unit_text.has_other_unit(line) } {
    any line in before { unit_text.has_other_unit(line) }
  }
}

spec fn is_value_in(after: [u8], before: [u8], unit: Unit) -> Bool {
  numeral.is_valid(before) and numeral.is_valid(after) and match unit {
    :ev => numeral.is_thousand_times(after, before)
    :kev => numeral.is_thousand_times(before, after)
  }
}

spec fn is_header_in(after: [[u8]], before: [[u8]], unit: Unit) -> Bool {
  keeps_other_lines(before, after)
    and (not unit_text.has_own_unit(before) or is_own_unit(unit.symbol, after))
    and not unit_text.is_stated(other_symbol(unit), after, "")
    and adds_no_other_unit(before, after)
    and every at, line in before {
      if gives_axis_amount(line) { is_value_in(rest(after[at]).trim(), rest(line).trim(), unit) }
    }
}

spec fn is_entry_in(after: Entry, before: Entry, unit: Unit) -> Bool {
  after.keyword == before.keyword
    and (after == before or has_energy_unit(before.keyword))
    and not line_states(after.bytes(), other_symbol(unit))
    and (not unit_text.has_other_unit(after.bytes()) or unit_text.has_other_unit(before.bytes()))
    and (not gives_axis_amount(before.bytes())
      or is_value_in(after.rest.trim(), before.rest.trim(), unit))
    and if before.keyword == "XUNITS"
        and (unit_text.states(before.rest, "eV") or unit_text.states(before.rest, "keV")) {
          unit_text.states(after.rest, unit.symbol)
        }
}

proof fn entries_decide_lines(after: Header, before: Header, unit: Unit) {
  require after.entries.size == before.entries.size
  require every at, entry in before.entries { is_entry_in(after.entries[at], entry, unit) }
  claim is_header_in(after.lines(), before.lines(), unit)

  before.lines_have_keywords()
  after.lines_have_keywords()
}

proof fn values_stay(before: [[u8]], after: [[u8]], name: [u8]) {
  require keeps_other_lines(before, after)
  claim values(after, name).size == values(before, name).size
  claim has_energy_unit(name) or values(after, name) == values(before, name)

  if before.size > 0 {
    last = before.size - 1
    values_stay(before[..last], after[..last], name)
    prove before == before[..last] + [before[last]] and after == after[..last] + [after[last]]
  }
}

proof fn header_stays_usable(before: [[u8]], after: [[u8]]) {
  require keeps_other_lines(before, after), header_text.is_usable(before)
  claim header_text.is_usable(after) and values(after, "NPOINTS") == values(before, "NPOINTS")

  values_stay(before, after, "NPOINTS")
  values_stay(before, after, "NCOLUMNS")
  values_stay(before, after, "DATATYPE")
  values_stay(before, after, "XPERCHAN")
  values_stay(before, after, "OFFSET")
}
