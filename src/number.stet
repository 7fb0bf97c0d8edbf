// Decimal numbers as a spectrum file writes them. Nothing here goes through a float, so no value
// is ever rounded.
part proofs/number

import big { Integer, Nat }
import system
import ./numeral

// Exact arithmetic spells out every digit, so a few bytes such as 1e999999999 would take gigabytes.
// This is well past what an instrument's floats can hold.
pub const max_exponent = 999

// A number that remembers how it was spelled, so that it can be written back unchanged.
pub type Number {
  pub readonly text: Text,
  // Its value is `digits` divided by ten to the power `places`.
  digits: Integer,
  pub readonly places: Size,
}
  // The text that the user sees has the value that the arithmetic uses.
  claim spells(@text, @digits.value(), @places)

pub spec fn spells(text: [u8], units: Int, places: Int) -> Bool {
  opaque
  numeral.is_valid(text)
    and numeral.places(text) == places
    and numeral.value_at(text, places) == units
}

// The number's exact value, counted in units of the given decimal place. So 1.5 is 150 at 2 places.
pub spec fn Number.at(self, places: Int) -> Int {
  @digits.value() * big.power(10, places - @places)
}

// Reads forms such as 12, -3.50, 20., .5 and 1.2E+003.
pub fn parse(text: Str) -> Number? {
  claim (result is not none) == numeral.is_valid(text)
  claim if result is some(parsed) { parsed.text == text }

  (mantissa, after_e) = if text.has('E') { text.cut('E') } else { text.cut('e') }
  exponent = if after_e is some(written) { try written.to_int() } else { 0 }
  if not (-max_exponent <= exponent <= max_exponent) { return none }

  unsigned = mantissa.strip_prefix("-") else mantissa.trim_prefix("+")
  (whole, after_point) = unsigned.cut('.')
  fraction = after_point else ""
  magnitude = try Nat.parse_decimal("{whole}{fraction}", system.no_limit)
  digits = Integer.from_sign_and_magnitude(mantissa.starts_with("-"), magnitude)
  places = fraction.size - exponent
  if places >= 0 { return Number { text, digits, places } }
  Number { text, digits: digits.mul(power_of_ten(-places)), places: 0 }
}

// Returns `units` divided by ten to the power `places`, written with that many decimal places.
pub fn from_units(take units: Integer, places: Size) -> Number {
  claim result.places == places and result.at(places) == (old units).value()

  var text = units.magnitude.decimal().pad_start(places + 1, '0')
  spec padded = padded_digits(units.value(), places)
  spec point = padded.size - places
  prove text == padded by { digits_are_chars(decimal(units.magnitude.value())) }
  if places > 0 { text.insert(text.size - places, ".") }
  prove text == padded[..point] + if places > 0 { "." + padded[point..] } else { "" }
  if units.negative { text.insert(0, "-") }
  prove text == plain_decimal(units.value(), places)
  proof plain_decimal_spells(units.value(), places)
  Number { text, digits: units, places }
}

// Like `from_units`, with no more places than the value needs.
fn shortest(take units: Integer, places: Size) -> Number {
  claim result.places <= places and result.at(places) == (old units).value()

  if units.is_zero() { return from_units(units, 0) }

  // Dividing by ten once for each zero would be slow on a long number.
  digits = units.magnitude.decimal()
  zeros = min(places, digits.size - digits.trim_end_chars("0").size)
  proof zeros_are_tens(digits, zeros)
  division = units.div_rem_truncated(power_of_ten(zeros)) else panic("a power of ten is never zero")
  spec leading = value_of_digits(digits.bytes[..digits.size - zeros], 10)
  proof multiple_divides(
    if units.negative { -leading } else { leading },
    big.power(10, zeros),
    division.quotient.value(),
    division.remainder.value(),
  )
  from_units(division.quotient, places - zeros)
}

// Both of these return the shortest plain decimal.
pub fn Number.times_thousand(self) -> Number {
  claim numeral.is_thousand_times(result.text, @text)

  product = shortest(@digits.mul_int(1000), @places)
  proof thousand_times_of_text(product, self, @places)
  product
}

pub fn Number.over_thousand(self) -> Number {
  claim numeral.is_thousand_times(@text, result.text)

  quotient = shortest(@digits, @places + 3)
  proof thousand_times_of_text(self, quotient, @places + 3)
  quotient
}

// Returns the number times ten to the power `places`, which is whole.
pub fn Number.units(self, places: Size) -> Integer {
  require places >= @places
  claim result.value() == @at(places)

  if places == @places { @digits } else { @digits.mul(power_of_ten(places - @places)) }
}

// So whatever is claimed of a number's value is true of the text that was read or will be written.
pub proof fn text_has_the_value(number: Number, places: Int) {
  require places >= number.places
  claim numeral.is_valid(number.text) and numeral.value_at(number.text, places) == number.at(places)
}

pub proof fn text_decides_all(first: Number, second: Number) {
  claim if first.text == second.text { first == second }

  first.digits.equals_by_value(second.digits)
}

// Compares values, where == would compare spellings.
pub fn Number.has_value_of(self, other: Number) -> Bool {
  spec finest = max(@places, other.places)
  claim result == (@at(finest) == other.at(finest))
  claim result == numeral.same_value(@text, other.text)

  places = max(@places, other.places)

  // Both texts have the values that are compared.
  proof text_has_the_value(self, places)
  proof text_has_the_value(other, places)
  @units(places).compare(other.units(places)) == 0
}

// Returns none if the number has a fraction, or is too large for an Int.
pub fn Number.to_int(self) -> Int? {
  claim result == numeral.whole(@text)

  division =
    @digits.div_rem_truncated(power_of_ten(@places)) else panic("a power of ten is never zero")
  if division.remainder.is_zero() { division.quotient.to_int() } else { none }
}

fn power_of_ten(exponent: Size) -> Integer { Integer.from_int(10).pow(exponent) }
