// What the text of a number means. Only claims use this, to judge the code in number.stet.
import big

pub spec fn is_digit(byte: u8) -> Bool { '0' <= byte <= '9' }

// A numeral such as -1.25E+3 has a sign, a whole part, a fraction and an exponent. It needs only
// one digit, on either side of the point.
pub spec fn is_valid(text: [u8]) -> Bool {
  digits(text).size > 0
    and (every byte in digits(text) { is_digit(byte) })
    and exponent(text) is some(power)
    and -999 <= power <= 999
}

// How many decimal places the numeral has once it's written without an exponent.
pub spec fn places(text: [u8]) -> Int { max(-scale(text), 0) }

// Its exact value, counted in units of a decimal place that's at least as fine as its own.
pub spec fn value_at(text: [u8], place: Int) -> Int {
  size = value_of_digits(digits(text), 10) * big.power(10, scale(text) + place)
  if text.starts_with("-") { -size } else { size }
}

// The power of ten that the last digit stands for.
pub spec fn scale(text: [u8]) -> Int { (exponent(text) else 0) - fraction(text).size }

pub spec fn digits(text: [u8]) -> [u8] { unsigned(text).cut('.').0 + fraction(text) }

pub spec fn fraction(text: [u8]) -> [u8] { unsigned(text).cut('.').1 else "" }

// All that's between the sign and the exponent.
pub spec fn unsigned(text: [u8]) -> [u8] {
  text[Int(text.starts_with("-") or text.starts_with("+"))..exponent_start(text)]
}

pub spec fn exponent(text: [u8]) -> Int? {
  if exponent_start(text) == text.size { 0 } else { parsed_int(text[exponent_start(text) + 1..]) }
}

pub spec fn exponent_start(text: [u8]) -> Int { min(text.find_or_end('e'), text.find_or_end('E')) }

// So a numeral can't be mistaken for a separator, a line break or a header line.
pub proof fn is_one_word(text: [u8]) {
  require is_valid(text)
  claim text.size > 0 and every byte in text { is_digit(byte) or "+-.eE".bytes.has(byte) }

  prove every byte in unsigned(text).cut('.').0 { is_digit(byte) }
  prove every byte in fraction(text) { is_digit(byte) }
  prove every byte in unsigned(text) { is_digit(byte) or byte == '.' }
  prove every byte in text[..exponent_start(text)] { is_digit(byte) or "+-.".bytes.has(byte) }
  prove every byte in text[exponent_start(text)..] { is_digit(byte) or "+-eE".bytes.has(byte) }
}
