// The reasons for which a file is refused, and how each is put to the user.
import csv
import ./number

pub type Refusal =
  | missing_keywords(List<Text>)
  | out_of_order(keyword: Text, found_after: Text)
  | repeated_keyword(Text)
  | bad_value(keyword: Text, value: Text, expected: Text)
  | wrong_point_count(declared: Int, found: Int)
  | mixed_units(in_ev: Text, in_kev: Text)
  | other_unit(place: Text, unit: Text, keyword: Text)
  | no_energy_unit
  | ambiguous_unit(value: Text)
  | has_header_rows
  | several_names(keyword: Text, first: Text, other: Text)
  | setting_not_ascii(keyword: Text)
  | setting_not_utf8
  | bad_line(line: Int, fault: LineFault)

pub type LineFault =
  | not_a_header_line
  | not_a_number(Text)
  | unpaired_energy
  | after_the_end
  | not_csv(csv.ErrorKind)
  | not_a_header_row
  | not_two_cells(found: Int)
  | swapped_columns(first_name: Text)

pub fn Refusal.message(self) -> Text {
  match self {
    :missing_keywords([keyword]) => "required keyword #{keyword} is missing"
    :missing_keywords(keywords) => "required keywords are missing: #{keywords.join(", #")}"
    :out_of_order(keyword, found_after) =>
      "required keywords are out of order: #{keyword} must come before #{found_after}"
    :repeated_keyword(keyword) => "#{keyword} is given more than once"
    :bad_value(keyword, value, expected) => "#{keyword} must be {expected}, but is {quoted(value)}"
    :wrong_point_count(declared, found) =>
      "#NPOINTS declares {declared.with_noun("point", "points")}, but the data has {found}"
    :mixed_units(in_ev, in_kev) => {
      second = if in_kev == in_ev { "another {in_kev}" } else { in_kev }
      "energy units disagree: {in_ev} is in eV, but {second} is in keV"
    }
    :other_unit(place, unit, keyword) =>
      "energy units disagree: {place} is in {unit}, but the unit on #{keyword} isn't eV or keV"
    :no_energy_unit => "--unit needs an #XUNITS value that states eV or keV"
    :ambiguous_unit(value) =>
      "--unit needs #XUNITS to have eV or keV alone or in brackets, but it's {quoted(value)}"
    :has_header_rows => "the CSV has header rows of its own, so it can't take --header"
    :several_names(keyword, first, other) => "can't set #{keyword}, since its lines have different names: {quoted(first)} and {quoted(other)}"
    :setting_not_ascii(keyword) =>
      "the setting of #{keyword} must be ASCII, since the header's file isn't UTF-8"
    :setting_not_utf8 => "a setting isn't UTF-8"
    :bad_line(line, fault) => "line {line}: {fault.message()}"
  }
}

fn LineFault.message(self) -> Text {
  match self {
    :not_a_header_line => "expected a header line of the form #KEYWORD : value"
    :not_a_number("") => "a value is missing"
    :not_a_number(text) =>
      "{quoted(text)} isn't a decimal number with an exponent within ±{number.max_exponent}"
    :unpaired_energy => "an energy has no count, though #DATATYPE is XY"
    :after_the_end => "only a checksum may follow #ENDOFDATA"
    :not_csv(kind) => "{kind.message()}"
    :not_a_header_row => "expected a header row of the form #KEYWORD,: value"
    :not_two_cells(found) =>
      "expected an energy, a comma and a count, but found {found.with_noun("cell", "cells")}"
    :swapped_columns(first_name) =>
      "the columns look swapped: the energies must come first, not {quoted(first_name)}"
  }
}

// A damaged file can have a very long value, and its start is enough to find it by.
fn quoted(text: Str) -> Text {
  start = text.first_bytes(40)
  if start.size < text.size { "\"{start}...\"" } else { "\"{text}\"" }
}
