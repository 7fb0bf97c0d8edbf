// Gives a spectrum's energies in the unit that the user asks for with --unit.
import ./energy_unit { Unit, restated }
import ./header { Entry, Header }
import ./number { Number }
import ./refusal { Refusal }
import ./spectrum { Point, Spectrum }

pub fn in_unit(take original: Spectrum, unit: Unit) -> Spectrum {
  own = energy_unit.of_energies(original.header) else fail Refusal.no_energy_unit
  if own == unit { return original }

  var header = copy original.header
  for at, entry in original.header.entries { header.replace(at, entry_in(entry, unit)) }
  points = original.points.map(point => Point {
    energy: energy_in(point.energy, unit),
    count: point.count,
  })

  Spectrum(header, points)
}

// The energy is in the other of the two units.
fn energy_in(energy: Number, unit: Unit) -> Number {
  match unit {
    :ev => energy.times_thousand()
    :kev => energy.over_thousand()
  }
}

fn entry_in(entry: Entry, unit: Unit) -> Entry {
  match entry.keyword {
    "XUNITS" => entry.reworded(entry.label, restated(entry.rest, unit))
    // A unit that was left on one of these would contradict XUNITS, and from-csv would refuse it.
    "OFFSET" | "XPERCHAN" => entry.reworded(restated(entry.label, unit), value_in(entry, unit))
    else => entry
  }
}

// Returns all that follows the colon.
fn value_in(entry: Entry, unit: Unit) -> Text {
  energy = number.parse(entry.value()) else return entry.rest
  " {energy_in(energy, unit).text}"
}
