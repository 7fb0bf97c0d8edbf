import ./header as headers

test stated_in {
  "Energy Loss (eV)" => :ev
  "energy_keV"       => :kev
  "-eV/ch"           => :ev
  "10KEV"            => :kev
  "keV (was eV)"     => :kev
  "meV, or ev"       => :ev
  "µeV"              => :ev
  "energy"           => none
  "energykeV"        => none
  "meV"              => none
  "nm"               => none
  ""                 => none
}

fn verdict(lines: Str, column_name: Str) -> Text {
  check(headers.of(lines), column_name) catch e {
    return e.message().trim_prefix("energy units disagree: ")
  }

  "accepted"
}

test verdict {
  "#XUNITS: eV|#XUNITS: keV", ""           => "#XUNITS is in eV, but another #XUNITS is in keV"
  "#OFFSET keV: 1", "energy/eV"            => "the energy column is in eV, but #OFFSET is in keV"
  "#XUNITS: nm|#OFFSET: 1", "energy (keV)" => "accepted"
  "#XUNITS: nm|#OFFSET mm: 1", "energy"    => "accepted"
  "#XUNITS: keV|#OFFSET: 1 eV", ""         => "accepted"
  "#XUNITS: keV|#CHOFFSET -eV: 1", ""      => "accepted"
}

test "a unit that needs no dash is compared too" {
  line = "#offset{each(" mm", "\t(NM) ", " s", " kV")}: 1"
  expect verdict("#XUNITS: nm|{line}", "energy (keV)")
    == "the energy column is in keV, but the unit on #OFFSET isn't eV or keV"
}

test restated {
  " Energy Loss (eV) ", :kev => " Energy Loss (keV) "
  "KEV", :ev                 => "eV"
  "keV (was keV)", :ev       => "eV (was keV)"
  "level, meV or ev2", :kev  => "level, meV or keV2"
  "Δ–E_kev·µ", :ev           => "Δ–E_eV·µ"
  "#OFFSET -eV", :kev        => "#OFFSET -keV"
  "energykeV", :ev           => "energykeV"
  "", :ev                    => ""
}

fn unit_of(lines: Str) -> Unit? { of_energies(headers.of(lines)) }

test unit_of {
  "#xunits: Energy Loss (EV)"             => :ev
  "#XUNITS: Energy|#XUNITS: in kev"       => :kev
  "#XUNITS: nm|#OFFSET -eV: 1"            => none
  "#XUNITS -eV:|##XUNITS: eV|#YUNITS: eV" => none
}
