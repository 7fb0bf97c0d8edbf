import ./header as headers

// Takes header lines that are separated by |, and returns them in the same way.
fn lines_in(lines: Str, unit: Unit) -> Text {
  (rescaled, _) = in_unit(Spectrum(headers.of(lines), []), unit) catch e { return e.message() }

  headers.joined(rescaled.header)
}

test "OFFSET and XPERCHAN are rescaled, and no other value is" {
  others = "#CHOFFSET: -398|##OFFSET: 5|#OFFSET VOLTAGE -eV: 3.0|#YUNITS: counts per eV"
  expect lines_in("#XUNITS:Loss (EV) |#offset:995.0 |#XPERCHAN  :\t 2.50|{others}", :kev)
    == "#XUNITS:Loss (keV) |#offset: 0.995|#XPERCHAN  : 0.0025|{others}"
}

test "a value with a digit has to be a number, unless nothing is rescaled" {
  keyword = each("OFFSET", "XPERCHAN")
  value = each("10 keV", "1e1000", "8020,0", "8.02D+03", "about 9", "0?")
  lines = "#XUNITS: keV|#{keyword}{each("", " -keV")}: {value}"
  expect lines_in(lines, :ev)
    == "#{keyword} must be a number for --unit to rescale it, but is \"{value}\""
  expect lines_in(lines, :kev) == lines
}

test "a value with no digit from 0 to 9 stays as it is" {
  value = each("", "  varies ", " ½", " -.")
  expect lines_in("#XUNITS: keV|#XPERCHAN:{value}", :ev) == "#XUNITS: eV|#XPERCHAN:{value}"
}

test "a unit on OFFSET or XPERCHAN changes with XUNITS" {
  unit = each(" -eV", "-eV/ch ", " eV  ", "\t(eV)", " -µeV")
  changed = unit.replace("eV", "keV")
  expect lines_in("#XUNITS: eV|#OFFSET{unit}: 20|#XPERCHAN{unit}: varies", :kev)
    == "#XUNITS: keV|#OFFSET{changed}: 0.02|#XPERCHAN{changed}: varies"
}

test "each XUNITS line that states a unit is changed" {
  expect lines_in("#XUNITS: Loss|#XUNITS: kev|#XUNITS: [keV], not eV", :ev)
    == "#XUNITS: Loss|#XUNITS: eV|#XUNITS: [eV], not eV"
}

test "a header that's already in the unit is left alone" {
  lines = "#XUNITS: KEV|#OFFSET -kev:7.460"
  expect lines_in(lines, :kev) == lines
}

test "only XUNITS can say what the file's unit is" {
  lines = each("#TITLE: eV", "#XUNITS: meV", "#XUNITS:", "#XUNITS: nm|#OFFSET -eV: 1")
  expect lines_in(lines, each(Unit.all)) == "--unit needs an #XUNITS value that states eV or keV"
}

test "the energies are rescaled, and the counts keep their spelling" {
  points = [("8020.0", "1.204E+03"), ("-0.0", "+0.50")].map(((energy, count)) => Point {
    energy: number.of(energy),
    count: number.of(count),
  })

  (rescaled, _) = in_unit(Spectrum(headers.of("#XUNITS: eV"), points), :kev)
  expect rescaled.points.map(point => "{point.energy.text},{point.count.text}")
    == ["8.02,1.204E+03", "0,+0.50"]
}
