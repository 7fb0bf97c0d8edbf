part of number

spec fn padded_digits(units: Int, places: Int) -> [u8] {
  repeated_byte('0', places + 1 - decimal(units.abs()).size) + decimal(units.abs())
}

proof fn digits_are_chars(digits: [u8]) {
  require every byte in digits { numeral.is_digit(byte) }
  claim digits.char_count() == digits.size
}

proof fn zeros_add_nothing(count: Int, digits: [u8]) {
  claim value_of_digits(repeated_byte('0', count) + digits, 10) == value_of_digits(digits, 10)
}

proof fn plain_numeral(text: [u8], sign: [u8], whole: [u8], fraction: [u8]) {
  require sign == "" or sign == "-", whole.size > 0
  require every byte in whole + fraction { numeral.is_digit(byte) }
  require text == sign + whole + if fraction.size > 0 { "." + fraction } else { "" }

  claim numeral.digits(text) == whole + fraction and numeral.fraction(text) == fraction
  claim numeral.exponent(text) == 0 and text.starts_with("-") == (sign == "-")

  prove numeral.exponent_start(text) == text.size
  prove numeral.unsigned(text) == text[sign.size..]
}

spec fn plain_decimal(units: Int, places: Int) -> [u8] {
  require places >= 0

  padded = padded_digits(units, places)
  point = padded.size - places
  sign_of(units) + padded[..point] + if places > 0 { "." + padded[point..] } else { "" }
}

spec fn sign_of(units: Int) -> [u8] {
  if units < 0 { "-" } else { "" }
}

proof fn plain_decimal_spells(units: Int, places: Int) {
  require places >= 0
  claim spells(plain_decimal(units, places), units, places)

  padded = padded_digits(units, places)
  point = padded.size - places
  plain_numeral(plain_decimal(units, places), sign_of(units), padded[..point], padded[point..])
  zeros_add_nothing(places + 1 - decimal(units.abs()).size, decimal(units.abs()))
}

proof fn zeros_are_tens(digits: [u8], zeros: Int) {
  require 0 <= zeros <= digits.size,
    every at in digits.size - zeros..digits.size { digits[at] == '0' }
  claim value_of_digits(digits, 10)
    == value_of_digits(digits[..digits.size - zeros], 10) * big.power(10, zeros)

  if zeros > 0 { zeros_are_tens(digits[..digits.size - 1], zeros - 1) }
}

proof fn multiple_divides(factor: Int, divisor: Int, quotient: Int, remainder: Int) {
  require remainder.abs() < divisor, quotient * divisor + remainder == factor * divisor
  claim remainder == 0
}

proof fn thousand_times_of_text(large: Number, small: Number, place: Int) {
  require place >= large.places, place >= small.places, large.at(place) == 1000 * small.at(place)
  claim numeral.is_thousand_times(large.text, small.text)

  // Both texts have the values that are compared.
  text_has_the_value(large, place)
  text_has_the_value(small, place)
  numeral.thousand_times_at(large.text, small.text, place)
}
