fn numbers(words: Str) -> List<Number> { words.words().map(word => number.of(word)) }

fn rebuilt(offset: Str, step: Str, count: Size) -> Text {
  rebuild(number.of(offset), number.of(step), count).map(energy => energy.text).join(" ")
}

test rebuilt {
  "0", "0.1", 4      => "0.0 0.1 0.2 0.3"
  "520.13", "3.1", 3 => "520.13 523.23 526.33"
  "-0.02", "1E-2", 4 => "-0.02 -0.01 0.00 0.01"
  "1e3", "-250.", 3  => "1000 750 500"
  "7", "0", 2        => "7 7"
  "7", "1", 0        => ""
}

fn step_of(words: Str) -> Text {
  match spacing(numbers(words)) {
    :any_step => "any"
    :even(step) => step.text
    :uneven => "uneven"
  }
}

test step_of {
  ""                             => "any"
  "5"                            => "any"
  "5 7.5"                        => "2.5"
  "0.1 0.20 3e-1"                => "0.10"
  "3 2 1"                        => "-1"
  "4 4 4"                        => "0"
  "1 2 4"                        => "uneven"
  "1 3 2 4"                      => "uneven"
  "0 1 2 3 4.000000000000000001" => "uneven"
  "0.1 0.2 0.30000000000000004"  => "uneven"
}

test "rebuilt energies agree with whole-number arithmetic" (offset: i32, step: i16, count: u8) {
  energies = rebuild(number.of("{offset}e-3"), number.of("{step}e-1"), count)
  expect energies.size == count
  for position, energy in energies {
    thousandths = Int(offset) + Int(step) * 100 * position
    expect number.of(energy.text).has_value_of(number.of("{thousandths}e-3"))
  }

  if count >= 2 {
    expect spacing(energies) is :even(found) and found.has_value_of(number.of("{step}e-1"))
  }
}
