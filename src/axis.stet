// The energy axis: rebuilding it from an offset and a step, and finding the step again.
import ./number { Number }
import ./numeral

// Returns the energies of `count` points that have counts alone.
pub fn rebuild(offset: Number, step: Number, count: Size) -> List<Number> {
  spec finest = max(offset.places, step.places)
  claim result.size == count
  claim every position, energy in result {
    energy.places == finest and energy.at(finest) == offset.at(finest) + step.at(finest) * position
  }

  places = max(offset.places, step.places)
  first = offset.units(places)
  gap = step.units(places)
  var energies = List<Number>()
  for position in 0..count {
    energies.push(number.from_units(first.add(gap.mul_int(position)), places))
  }

  energies
}

// Fewer than two energies are evenly spaced whatever the step is.
pub type Spacing = any_step | even(Number) | uneven

// Every gap between neighbors is exactly the same.
pub spec fn is_evenly_spaced(energies: [Number]) -> Bool {
  places = most_places(energies)
  every at in 2..energies.size {
    energies[at].at(places) - energies[at - 1].at(places)
      == energies[1].at(places) - energies[0].at(places)
  }
}

// The tolerance is zero. With any more, writing counts alone would change an energy.
pub fn spacing(energies: [Number]) -> Spacing {
  spec finest = most_places(energies)
  claim (result is :any_step) == (energies.size < 2)
  claim (result is not :uneven) == is_evenly_spaced(energies)
  claim if result is :even(step) {
    step.places == finest and every position, energy in energies {
      energy.at(finest) == energies[0].at(finest) + step.at(finest) * position
    }
  }

  if energies.size < 2 { return :any_step }

  places = most_places(energies)
  gap = energies[1].units(places).sub(energies[0].units(places))
  for at in 2..energies.size {
    next_gap = energies[at].units(places).sub(energies[at - 1].units(places))
    if next_gap.compare(gap) != 0 { return :uneven }
  }

  :even(number.from_units(gap, places))
}

// Returns the second energy less the first, spelled as the step of even energies is.
pub fn first_gap(energies: [Number]) -> Number? {
  [first, second, ..] = energies else return none
  places = most_places(energies)
  number.from_units(second.units(places).sub(first.units(places)), places)
}

fn most_places(numbers: [Number]) -> Size {
  claim every item in numbers { item.places <= result }

  var most: Size = 0
  for each_number in numbers { most = max(most, each_number.places) }
  most
}

// The energy formula holds of the numbers as they're written.
pub proof fn formula_holds_of_text(
  energy: Number,
  offset: Number,
  step: Number,
  position: Int,
  place: Int,
) {
  require place >= energy.places, place >= offset.places, place >= step.places
  require energy.at(place) == offset.at(place) + step.at(place) * position
  claim numeral.is_on_axis(energy.text, offset.text, step.text, position)

  // Each of the three is spelled with the value that the arithmetic used.
  number.text_has_the_value(energy, place)
  number.text_has_the_value(offset, place)
  numeral.on_axis_at(energy.text, offset.text, step.text, position, place)
}
