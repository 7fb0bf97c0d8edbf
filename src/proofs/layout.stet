part of layout

// What each step of choosing a layout preserves.
spec fn is_correction_of(after: Draft, before: Draft) -> Bool {
  after.origin == before.origin
    and values(after.header.lines(), "NPOINTS") == values(before.header.lines(), "NPOINTS")
    and if before.origin is :own {
      corrects_only(before.header, after.header)
    } else {
      other_lines(after.header.lines()) == other_lines(before.header.lines())
        and keeps_names(before.header.lines(), after.header.lines())
    }
}

// The keyword's value is a numeral, and has the wanted value if there is one.
spec fn gives(lines: [[u8]], keyword: [u8], wanted: Number?) -> Bool {
  numeral_for(lines, keyword) is some(found)
    and if wanted is some(right) { numeral.same_value(found, right.text) }
}

proof fn first_energy_and_step_suffice(points: [Point], step: Number?, lines: [[u8]]) {
  require gives(lines, "OFFSET", points.first()?.energy), gives(lines, "XPERCHAN", step)
  require if step is some(gap) {
    every position, point in points {
      point.energy.places <= gap.places
        and point.energy.at(gap.places)
          == points[0].energy.at(gap.places) + gap.at(gap.places) * position
    }
  } else {
    points.size < 2
  }

  claim are_on_axis(points, lines)

  offset = numeral_for(lines, "OFFSET") else ""
  written_step = numeral_for(lines, "XPERCHAN") else ""
  prove every position in 0..points.size {
    numeral.is_on_axis(points[position].energy.text, offset, written_step, position)
  } by {
    energy = points[position].energy
    first = points[0].energy
    gap = step else first
    axis.formula_holds_of_text(energy, first, gap, position, gap.places)
    numeral.respelled_axis(energy.text, (first.text, gap.text), (offset, written_step), position)
  }
}

proof fn small_numerals() {
  claim numeral.is_valid("0") and numeral.is_valid("1") and numeral.whole("1") == 1
}

proof fn same_other_lines(before: [[u8]], after: [[u8]]) {
  require before.size == after.size
  require every at, line in before {
    line == after[at]
      or describes_data(header_text.keyword(line))
        and describes_data(header_text.keyword(after[at]))
  }

  claim other_lines(before) == other_lines(after)
}

pub proof fn corrections_keep_other_lines(before: Header, after: Header) {
  require corrects_only(before, after)
  claim other_lines(after.lines()) == other_lines(before.lines())

  size = before.entries.size
  after.lines_have_keywords()
  same_other_lines(before.lines(), after.lines()[..size])
  prove other_lines(after.lines()[size..]).size == 0
}

pub proof fn corrections_keep_names(before: Header, after: Header) {
  require corrects_only(before, after)
  claim keeps_names(before.lines(), after.lines())
}

proof fn corrections_fit(first: [[u8]], second: [[u8]], third: [[u8]]) {
  require fits_only(first, second)
  require other_lines(third) == other_lines(second), keeps_names(second, third)
  claim fits_only(first, third)

  header_text.without_more(second, third, corrected_keywords(), fitted_keywords(first))
}

pub proof fn other_keywords_keep_suiting(
  before: [[u8]],
  after: Spectrum,
  is_y_only: Bool,
  names: [[u8]],
) {
  require suits(before, after.points, is_y_only), every name in names { not describes_data(name) }
  require without(after.header.lines(), names) == without(before, names)
  claim suits(after.header.lines(), after.points, is_y_only)

  header_text.other_values_stay(before, after.header.lines(), names, "DATATYPE")
  header_text.other_values_stay(before, after.header.lines(), names, "XPERCHAN")
  header_text.other_values_stay(before, after.header.lines(), names, "OFFSET")
}

// A keyword is only added if it was missing, and then it can't have been required.
pub proof fn corrections_keep_order(before: Header, after: Header, required: Required) {
  require corrects_only(before, after), required.is_met_by(header_text.keywords(before.lines()))
  claim required.is_met_by(header_text.keywords(after.lines()))

  was = header_text.keywords(before.lines())
  now = header_text.keywords(after.lines())
  before.lines_have_keywords()
  after.lines_have_keywords()
  added = now[before.entries.size..after.entries.size]
  prove now == was[..before.entries.size] + added + was[before.entries.size..]
  prove every keyword in added { not was.has(keyword) }
}

pub proof fn corrections_keep_units_unmixed(before: Header, after: Header) {
  require corrects_only(before, after)
  claim every column_name: [u8] {
    if unit_text.is_mixed(after.lines(), column_name) {
      unit_text.is_mixed(before.lines(), column_name)
    }
  }

  corrections_add_no_unit(before, after, "eV")
  corrections_add_no_unit(before, after, "keV")
  prove every at in 0..after.entries.size {
    if unit_text.has_other_unit(after.lines()[at]) {
      at < before.entries.size and unit_text.has_other_unit(before.lines()[at])
    }
  } by {
    if at >= before.entries.size { bare_label_has_no_unit(after.entries[at], "eV") }
  }
}

proof fn corrections_add_no_unit(before: Header, after: Header, unit: [u8]) {
  require corrects_only(before, after)
  claim if any line in after.lines() { unit_text.line_states(line, unit) } {
    any line in before.lines() { unit_text.line_states(line, unit) }
  }

  prove every at in 0..after.entries.size {
    if unit_text.line_states(after.lines()[at], unit) {
      at < before.entries.size and unit_text.line_states(before.lines()[at], unit)
    }
  } by {
    if at >= before.entries.size { bare_label_has_no_unit(after.entries[at], unit) }
  }
}

proof fn bare_label_has_no_unit(entry: header.Entry, unit: [u8]) {
  require describes_data(entry.keyword), entry.has_bare_label()
  claim not unit_text.line_states(entry.bytes(), unit)
  claim not unit_text.has_other_unit(entry.bytes())

  prove not unit_text.states("#OFFSET      ", unit)
  prove not unit_text.states("#XPERCHAN    ", unit)
  prove if entry.keyword == "OFFSET" { entry.label == "#OFFSET      " }
  prove if entry.keyword == "XPERCHAN" { entry.label == "#XPERCHAN    " }
}
