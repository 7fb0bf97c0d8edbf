import decimal

// Reads a number that a test knows to be well formed.
pub fn of(text: Str) -> Number { parse(text) else panic("a test's number is malformed") }

fn plain(text: Str) -> Text? {
  number = try parse(text)
  from_units(number.units(number.places), number.places).text
}

test plain {
  "12"                                     => "12"
  "+12"                                    => "12"
  "-3.50"                                  => "-3.50"
  "20."                                    => "20"
  ".5"                                     => "0.5"
  "-.05"                                   => "-0.05"
  "-0.0"                                   => "0.0"
  "007"                                    => "7"
  "1.2E+003"                               => "1200"
  "1.25e1"                                 => "12.5"
  "-4e-3"                                  => "-0.004"
  "9007199254740993.000000000000000000001" => "9007199254740993.000000000000000000001"
}

test "what isn't a decimal number is refused" {
  text = each(
    "",
    ".",
    "-",
    "-+1",
    "+-1",
    "1.2.3",
    ".-5",
    "1e",
    "e5",
    "1e1.5",
    "1e2E3",
    "1 2",
    "1,5",
    "NaN",
    "inf",
    "0x10",
    "1_000",
    "1e1000",
    "1e-1000",
    "1e99999999999999999999",
  )
  expect parse(text) is none
}

test "the largest exponents are exact" {
  expect plain("1e999") == "1" + "0".repeat(999)
  expect plain("1e-999") == "0." + "0".repeat(998) + "1"
}

test "a number keeps its spelling, and is compared by its value" {
  expect of("+1.50E+01").text == "+1.50E+01"
  expect of("+1.50E+01").has_value_of(of("15"))
  expect of("-0").has_value_of(of("0.00"))
  expect not of("0.3").has_value_of(of("0.30000000000000004"))
  expect not of("-1").has_value_of(of("1"))
}

test "a whole number may be written with a point or an exponent" {
  expect of(each("20", "20.", "20.000", "2e1", "200e-1")).to_int() == 20
  expect of(each("20.5", "2e-1", "1e19")).to_int() is none
}

fn scaled(text: Str) -> (Text, Text) {
  (of(text).over_thousand().text, of(text).times_thousand().text)
}

test scaled {
  "8020.0"               => ("8.02", "8020000")
  "1.5E+01"              => ("0.015", "15000")
  "-0.0"                 => ("0", "0")
  "0e-999"               => ("0", "0")
  "-.465"                => ("-0.000465", "-465")
  "010000."              => ("10", "10000000")
  "1.0010e-3"            => ("0.000001001", "1.001")
  "+0.30000000000000004" => ("0.00030000000000000004", "300.00000000000004")
}

test "scaling goes past the largest exponents, and still reads back" {
  expect of("1e999").times_thousand() == of("1" + "0".repeat(1002))
  expect of("1e-999").over_thousand() == of("0." + "0".repeat(1001) + "1")
}

test "what is written reads back the same" (units: Int, places: u8) {
  written = from_units(Integer.from_int(units), places)
  expect parse(written.text) == written
  expect written.units(places).to_int() == units
}

// One of the many ways to write a number.
pub data Spelling {
  exponent: Exponent?,
  is_capital: Bool,
  has_plus: Bool,
  zeros_before: Zeros,
  zeros_after: Zeros,
  has_bare_point: Bool,
}

type Exponent = Int where -12 <= it <= 12
type Zeros = Int where 0 <= it <= 2

// Writes a count of millionths, with none of the code that's being tested.
pub fn Spelling.of(self, millionths: Int) -> Text {
  digits = "{"0".repeat(30)}{millionths.abs()}{"0".repeat(30)}"
  point = digits.size - 36 - (@exponent else 0)
  whole = "0".repeat(@zeros_before) + digits[..point].trim_start_chars("0")
  fraction = digits[point..].trim_end_chars("0") + "0".repeat(@zeros_after)
  plus = if @has_plus { "+" } else { "" }

  var text = Text(if millionths < 0 { "-" } else { plus })
  text.add(if whole.is_empty() and fraction.is_empty() { "0" } else { whole })
  if @has_bare_point or not fraction.is_empty() { text.add(".{fraction}") }
  if @exponent is some(power) {
    text.add(if @is_capital { "E" } else { "e" })
    text.add("{if power < 0 { "-" } else { plus }}{power.abs().zero_pad(@zeros_before + 1)}")
  }

  text
}

test "every spelling has the value that std's decimal reader finds" (
  millionths: i32,
  spelling: Spelling,
) {
  text = spelling.of(millionths)
  expect decimal.read(text, 6) == Int(millionths)
  expect of(text).has_value_of(from_units(Integer.from_int(millionths), 6))
  expect decimal.read(plain(text) else "", 6) == Int(millionths)
}

// Writes the shortest plain decimal for a count of units at these places, with std's code.
pub fn shortest_text(units: Int, places: decimal.Places) -> Text {
  decimal.text(units, places).without_trailing_zeros()
}

test "a scaled number is exact and shortest, however it was spelled" (
  millionths: i32,
  spelling: Spelling,
) {
  expect scaled(spelling.of(millionths))
    == (shortest_text(millionths, 9), shortest_text(millionths, 3))
}
