part of energy_unit

spec fn words_of(place: [u8]) -> [[u8]] { place.split_where(byte => not is_letter(byte)) }

// What `restated` returns.
spec fn with_symbol(place: [u8], symbol: [u8]) -> [u8] {
  (before, after) = unit_text.around_unit(place) else return place
  before + symbol + after
}

spec fn has_no_unit_before(place: [u8], start: Int) -> Bool {
  0 <= start <= place.size and match unit_text.around_unit(place[start..]) {
    some((before, after)) => unit_text.around_unit(place) == (place[..start] + before, after)
    none => unit_text.around_unit(place) is none
  }
}

proof fn first_word_splits(place: [u8]) {
  spec end = first_word_size(place)
  claim words_of(place)
    == [place[..end]] + if end < place.size { words_of(place[end + 1..]) } else { [] }
}

proof fn first_word_decides(place: [u8], unit: [u8]) {
  spec end = first_word_size(place)
  claim unit_text.states(place, unit)
    == if is_unit_word(place[..end]) {
      place[..end].equals_no_case_ascii(unit)
    } else {
      end < place.size and unit_text.states(place[end + 1..], unit)
    }

  first_word_splits(place)
}

proof fn symbol_is_stated(place: [u8], symbol: [u8]) {
  require symbol == "eV" or symbol == "keV"
  decreases place.size
  claim if unit_text.states(place, "eV") or unit_text.states(place, "keV") {
    unit_text.states(with_symbol(place, symbol), symbol)
  } else {
    with_symbol(place, symbol) == place
  }

  end = first_word_size(place)
  changed = with_symbol(place, symbol)
  first_word_decides(place, "eV")
  first_word_decides(place, "keV")
  first_word_decides(changed, symbol)
  if not is_unit_word(place[..end]) and end < place.size {
    symbol_is_stated(place[end + 1..], symbol)
  }
}

proof fn colons_stay(place: [u8], symbol: [u8]) {
  require not symbol.has(':')
  decreases place.size
  claim with_symbol(place, symbol).has(':') == place.has(':')

  end = first_word_size(place)
  if end < place.size { colons_stay(place[end + 1..], symbol) }
}
