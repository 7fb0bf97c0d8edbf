// The energy axis: rebuilding it from an offset and a step, and finding the step again.
import ./number { Number }

// Returns the energies of `count` points that have counts alone.
pub fn rebuild(offset: Number, step: Number, count: Size) -> List<Number> {
  places = max(offset.places(), step.places())
  first = offset.units(places)
  gap = step.units(places)
  var energies = List<Number>()
  for position in 0..count {
    energies.push(number.from_units(first.add(gap.mul_int(position)), places))
  }

  energies
}

// Fewer than two energies are evenly spaced whatever the step is.
pub type Spacing = any_step | even(Number) | uneven

// The tolerance is zero. With any more, writing counts alone would change an energy.
pub fn spacing(energies: [Number]) -> Spacing {
  if energies.size < 2 { return :any_step }

  places = most_places(energies)
  gap = energies[1].units(places).sub(energies[0].units(places))
  for at in 2..energies.size {
    next_gap = energies[at].units(places).sub(energies[at - 1].units(places))
    if next_gap.compare(gap) != 0 { return :uneven }
  }

  :even(number.from_units(gap, places))
}

fn most_places(numbers: [Number]) -> Size {
  var most: Size = 0
  for each_number in numbers { most = max(most, each_number.places()) }
  most
}
