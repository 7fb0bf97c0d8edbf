// Takes rows and settings that are separated by |, and returns the header's lines in the same way.
fn header_with(rows: Str, arguments: Str, list: Str) -> Text {
  settings = setting.parse_all(arguments.split('|').map(argument => Text(argument)))
  read = sheet.parse(rows.replace("|", "\n"))
  required = Required.parse(list)
  (amended, _) = spectrum_of(read, none, settings, required) catch e { return e.message() }
  amended.header.entries.map(entry => entry.line()).join("|")
}

test "the first line keeps its name, unit and place, and later ones are dropped" {
  expect header_with("#A:1|#beamkv -kV:2|#B:3|#BEAMKV:4|##BEAMKV:5", "BeamKV=200", "")
    == "#A:1|#beamkv -kV: 200|#B:3|##BEAMKV:5"
}

test "an added line goes before the first line that follows it in the required list" {
  expect header_with("#A:1|#X:2|#C:3|#D:4", "B=b", "A,B,C,D")
    == "#A:1|#X:2|#B           : b|#C:3|#D:4"
  expect header_with("#DATE:1|#A:2", "TITLE=t", each("A,TITLE", "TITLE,SPECTRUM"))
    == "#DATE:1|#A:2|#TITLE       : t"
}

test "a keyword that isn't required is placed by the standard list, or else last" {
  expect header_with("#A:1|#YUNITS:2|#DATE:3", "Z=z|TITLE=t|Y=y", "A")
    == "#A:1|#TITLE       : t|#YUNITS:2|#DATE:3|#Z           : z|#Y           : y"
}

test "the order is checked after the settings" {
  expect header_with("#A:1|#B:2|#A:3", "A=a", "A,B") == "#A: a|#B:2"
  expect header_with("#A:1|#SPECTRUM:|#A:3", "A=a", "A,SPECTRUM") == "#A: a"
  expect header_with("#B:2|#A:3", "A=a", "A,B").ends_with("#A must come before #B")
  expect header_with("#SPECTRUM:|#A:3", "A=a", "A,SPECTRUM").ends_with("before #SPECTRUM")
}

test "the units are checked after the settings" {
  expect header_with("#XUNITS:eV|#XUNITS:keV|keV,n", "XUNITS=keV", "") == "#XUNITS: keV"
  expect header_with("#OFFSET -eV:1", "XUNITS=keV", "")
    == "energy units disagree: #OFFSET is in eV, but #XUNITS is in keV"
}

test "a CSV with header rows is still refused for its point count" {
  expect header_with("#NPOINTS:2|1,5", "A=a", "")
    == "#NPOINTS declares 2 points, but the data has 1"
}
