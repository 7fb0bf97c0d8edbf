// Decimal numbers as a spectrum file writes them. Nothing here goes through a float, so no value
// is ever rounded.
import big { Integer, Nat }
import system

// Exact arithmetic spells out every digit, so a few bytes such as 1e999999999 would take gigabytes.
// This is well past what an instrument's floats can hold.
pub const max_exponent = 999

// A number that remembers how it was spelled, so that it can be written back unchanged.
pub type Number {
  pub readonly text: Text,
  // Its value is `digits` times ten to the power `exponent`.
  digits: Integer,
  exponent: Int,
}

// Reads forms such as 12, -3.50, 20., .5 and 1.2E+003.
pub fn parse(text: Str) -> Number? {
  (mantissa, power) = if text.has('E') { text.cut('E') } else { text.cut('e') }
  exponent = if power is some(written) { try written.to_int() } else { 0 }
  if not (-max_exponent <= exponent <= max_exponent) { return none }

  unsigned = mantissa.strip_prefix("-") else mantissa.trim_prefix("+")
  (whole, after_point) = unsigned.cut('.')
  fraction = after_point else ""
  magnitude = try Nat.parse_decimal("{whole}{fraction}", system.no_limit)
  digits = Integer.from_sign_and_magnitude(mantissa.starts_with("-"), magnitude)
  Number { text, digits, exponent: exponent - fraction.size }
}

// Returns `units` divided by ten to the power `places`, written with that many decimal places.
pub fn from_units(take units: Integer, places: Size) -> Number {
  var text = units.magnitude.decimal().pad_start(places + 1, '0')
  if places > 0 { text.insert(text.size - places, ".") }
  if units.negative { text.insert(0, "-") }
  Number { text, digits: units, exponent: -places }
}

// Returns how many decimal places it takes to write all of the number's digits.
pub fn Number.places(self) -> Size { max(-@exponent, 0) }

// Returns the number times ten to the power `places`, which is whole.
pub fn Number.units(self, places: Size) -> Integer {
  require places >= @places()

  shift = places + @exponent
  if shift == 0 { @digits } else { @digits.mul(Integer.from_int(10).pow(shift)) }
}

// Compares values, where == would compare spellings.
pub fn Number.has_value_of(self, other: Number) -> Bool {
  places = max(@places(), other.places())
  @units(places) == other.units(places)
}

// Returns none if the number has a fraction, or is too large for an Int.
pub fn Number.to_int(self) -> Int? {
  one = Integer.from_int(10).pow(@places())
  division = @units(@places()).div_rem_truncated(one) else panic("a power of ten is never zero")
  if division.remainder.is_zero() { division.quotient.to_int() } else { none }
}
