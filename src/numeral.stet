// What the text of a number means. Only claims use this, to judge the code in number.stet.
import big

pub spec fn is_digit(byte: u8) -> Bool { '0' <= byte <= '9' }

// A numeral such as -1.25E+3 has a sign, a whole part, a fraction and an exponent. It needs only
// one digit, on either side of the point.
pub spec fn is_valid(text: [u8]) -> Bool {
  digits(text).size > 0
    and (every byte in digits(text) { is_digit(byte) })
    and exponent(text) is some(power)
    and -999 <= power <= 999
}

// How many decimal places the numeral has once it's written without an exponent.
pub spec fn places(text: [u8]) -> Int { max(-scale(text), 0) }

// Its exact value, counted in units of a decimal place that's at least as fine as its own.
pub spec fn value_at(text: [u8], place: Int) -> Int {
  size = value_of_digits(digits(text), 10) * big.power(10, scale(text) + place)
  if text.starts_with("-") { -size } else { size }
}

// The power of ten that the last digit stands for.
pub spec fn scale(text: [u8]) -> Int { (exponent(text) else 0) - fraction(text).size }

pub spec fn digits(text: [u8]) -> [u8] { unsigned(text).cut('.').0 + fraction(text) }

pub spec fn fraction(text: [u8]) -> [u8] { unsigned(text).cut('.').1 else "" }

// All that's between the sign and the exponent.
pub spec fn unsigned(text: [u8]) -> [u8] {
  text[Int(text.starts_with("-") or text.starts_with("+"))..exponent_start(text)]
}

pub spec fn exponent(text: [u8]) -> Int? {
  if exponent_start(text) == text.size { 0 } else { parsed_int(text[exponent_start(text) + 1..]) }
}

pub spec fn exponent_start(text: [u8]) -> Int { min(text.find_or_end('e'), text.find_or_end('E')) }

// So a numeral can't be mistaken for a separator, a line break or a header line.
pub proof fn is_one_word(text: [u8]) {
  require is_valid(text)
  claim text.size > 0 and every byte in text { is_digit(byte) or "+-.eE".bytes.has(byte) }
}

// Numerals with different places are compared at the finest of them.
pub spec fn same_value(first: [u8], second: [u8]) -> Bool {
  opaque
  place = max(places(first), places(second))
  value_at(first, place) == value_at(second, place)
}

pub spec fn is_thousand_times(large: [u8], small: [u8]) -> Bool {
  opaque
  place = max(places(large), places(small))
  value_at(large, place) == 1000 * value_at(small, place)
}

// The energy is exactly the offset plus the step times the position.
pub spec fn is_on_axis(energy: [u8], offset: [u8], step: [u8], position: Int) -> Bool {
  opaque
  place = max(places(energy), max(places(offset), places(step)))
  value_at(energy, place) == value_at(offset, place) + value_at(step, place) * position
}

// Returns none unless the text is a numeral for a whole number that fits in 64 bits.
pub spec fn whole(text: [u8]) -> Int? {
  opaque
  units = value_at(text, places(text))
  one = big.power(10, places(text))
  if is_valid(text) and units % one == 0 and -(1 << 63) <= units / one < 1 << 63 {
    units / one
  } else {
    none
  }
}

proof fn finer_place(text: [u8], coarse: Int, fine: Int) {
  require places(text) <= coarse <= fine
  claim value_at(text, fine) == value_at(text, coarse) * big.power(10, fine - coarse)

  big.exponents_add(10, scale(text) + coarse, fine - coarse)
}

pub proof fn same_value_at(first: [u8], second: [u8], place: Int) {
  require place >= places(first), place >= places(second)
  claim same_value(first, second) == (value_at(first, place) == value_at(second, place))

  finer_place(first, max(places(first), places(second)), place)
  finer_place(second, max(places(first), places(second)), place)
}

pub proof fn thousand_times_at(large: [u8], small: [u8], place: Int) {
  require place >= places(large), place >= places(small)
  claim is_thousand_times(large, small) == (value_at(large, place) == 1000 * value_at(small, place))

  finer_place(large, max(places(large), places(small)), place)
  finer_place(small, max(places(large), places(small)), place)
}

pub proof fn on_axis_at(energy: [u8], offset: [u8], step: [u8], position: Int, place: Int) {
  require place >= places(energy), place >= places(offset), place >= places(step)
  claim is_on_axis(energy, offset, step, position)
    == (value_at(energy, place) == value_at(offset, place) + value_at(step, place) * position)

  coarse = max(places(energy), max(places(offset), places(step)))
  finer_place(energy, coarse, place)
  finer_place(offset, coarse, place)
  finer_place(step, coarse, place)
}

// The offset and the step may be spelled in any way.
pub proof fn respelled_axis(energy: [u8], axis: ([u8], [u8]), other: ([u8], [u8]), position: Int) {
  require is_on_axis(energy, axis.0, axis.1, position)
  require same_value(other.0, axis.0), position == 0 or same_value(other.1, axis.1)
  claim is_on_axis(energy, other.0, other.1, position)

  place = places(energy) + places(axis.0) + places(axis.1) + places(other.0) + places(other.1)
  on_axis_at(energy, axis.0, axis.1, position, place)
  on_axis_at(energy, other.0, other.1, position, place)

  // At one place, both offsets are the same number of units, and so are both steps.
  same_value_at(other.0, axis.0, place)
  same_value_at(other.1, axis.1, place)
}

pub proof fn position_decides_energy(
  first: [u8],
  second: [u8],
  offset: [u8],
  step: [u8],
  position: Int,
) {
  claim if is_on_axis(first, offset, step, position)
      and is_on_axis(second, offset, step, position) {
    same_value(first, second)
  }

  place = places(first) + places(second) + places(offset) + places(step)

  // Both energies equal the same sum.
  on_axis_at(first, offset, step, position, place)
  on_axis_at(second, offset, step, position, place)
  same_value_at(first, second, place)
}
