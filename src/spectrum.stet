// A spectrum, whichever format it came from.
import ./energy_unit
import ./header { Header }
import ./header_text { declares_size, is_usable, numeral_for, values }
import ./number { Number }
import ./numeral
import ./refusal { Refusal }
import ./unit_text { is_mixed }

pub data Point { energy: Number, count: Number }

pub type Spectrum { pub readonly header: Header, pub readonly points: List<Point> }
  claim declares_size(@header.lines(), @points.size) and is_usable(@header.lines())
  claim not is_mixed(@header.lines(), "")

// This header's OFFSET and XPERCHAN give each point the energy that it has.
pub spec fn are_on_axis(points: [Point], lines: [[u8]]) -> Bool {
  numeral_for(lines, "OFFSET") is some(offset)
    and numeral_for(lines, "XPERCHAN") is some(step)
    and every position, point in points {
      numeral.is_on_axis(point.energy.text, offset, step, position)
    }
}

// Both formats are read through here, so a header that one accepts can be written as the other.
// Only a CSV has a name for its column of energies.
pub fn Spectrum.new(
  take header: Header,
  take points: List<Point>,
  column_name: Str = "",
) -> Spectrum {
  claim if succeeds { result.header == old header and result.points == old points }
  claim succeeds
    == (declares_size((old header).lines(), (old points).size)
      and is_usable((old header).lines())
      and not is_mixed((old header).lines(), column_name))

  if whole_value(header, "NPOINTS", 0) is some(declared) and declared != points.size {
    fail Refusal.wrong_point_count(declared, points.size)
  }

  _ = points_per_line(header)
  for keyword in ["DATATYPE", "XPERCHAN", "OFFSET"] { _ = header.get(keyword) }
  energy_unit.check(header, column_name)
  Spectrum { header, points }
}

pub fn energies_of(points: [Point]) -> List<Number> {
  claim result.size == points.size and every at, point in points { result[at] == point.energy }

  points.map(point => point.energy)
}

pub fn points_per_line(header: Header) -> Int {
  claim if is_usable(header.lines()) { succeeds and result >= 1 }

  whole_value(header, "NCOLUMNS", 1) else 1
}

// Returns none if the header doesn't have the keyword.
fn whole_value(header: Header, keyword: Str, least: Int) -> Int? {
  spec found = values(header.lines(), keyword)
  claim succeeds
    == (found.size == 0 or found.size == 1 and (numeral.whole(found[0]) else least - 1) >= least)
  claim if succeeds {
    result == if found.size == 0 { none } else { numeral.whole(found[0]) }
  }

  value = try header.get(keyword)
  if number.parse(value)?.to_int() is some(whole) and whole >= least { return whole }
  fail Refusal.bad_value(keyword, value, "a whole number of {least} or more")
}

// Reads an energy or a count.
pub fn read_number(text: Str, line: Int) -> Number {
  number.parse(text) else fail Refusal.bad_line(line, :not_a_number(text))
}
