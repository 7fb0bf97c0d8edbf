// Reads header lines that are separated by |, and that a test knows to be well formed.
pub fn of(lines: Str) -> Header {
  var header = Header.new()
  if lines.is_empty() { return header }
  for line in lines.split('|') {
    header.add_as_read(Entry.parse(line) else panic("a test's line is malformed"))
  }

  header
}

// Returns the lines before SPECTRUM, as `of` takes them.
pub fn joined(header: Header) -> Text { header.entries.map(entry => entry.line()).join("|") }

fn keyword_in(line: Str) -> Text? { Entry.parse(line)?.keyword }

test keyword_in {
  "#TITLE       : NiO"     => "TITLE"
  "#title:NiO"             => "TITLE"
  "#BEAMKV   -kV: 120.0"   => "BEAMKV"
  "#THICKNESS-nm: 50."     => "THICKNESS"
  "##OFFSET     : 3"       => "#OFFSET"
  "#ENDOFDATA"             => "ENDOFDATA"
  "#Spectrum\t   : go"     => "SPECTRUM"
  "#Spectrum ID : 42"      => "SPECTRUM ID"
  "#Spectrum of grain 4"   => none
  "#XPOSITION mm: 0.5"     => "XPOSITION"
  "#OFFSET (eV) : 1"       => "OFFSET"
  "#offset \tKEV\t : 1"    => "OFFSET"
  "#OFFSET VOLTAGE: 3"     => "OFFSET VOLTAGE"
  "#OFFSET VOLTAGE -kV: 3" => "OFFSET VOLTAGE"
  "#OFFSET VOLTAGE kV: 3"  => "OFFSET VOLTAGE"
  "#OFFSET mm eV: 3"       => "OFFSET MM"
  "#OFFSET eV -x: 3"       => "OFFSET EV"
  "#OFFSET(eV): 3"         => "OFFSET(EV)"
  "#OFFSET ((eV)): 3"      => "OFFSET ((EV))"
  "#OFFSET eV): 3"         => "OFFSET EV)"
  "#Time  Zone  : UTC"     => "TIME  ZONE"
  "#eV : 3"                => "EV"
  "##ALPHA-1 : 3"          => "#ALPHA"
  "#SPECTRUM eV : 3"       => "SPECTRUM EV"
  "#ENDOFDATA -x : 3"      => "ENDOFDATA -X"
  "#Spectrum ID -x : 3"    => "SPECTRUM ID"
  "# OFFSET : 3"           => none
  "#\tOFFSET : 3"          => none
  "#-kV : 3"               => none
  "#TITLE NiO"             => none
  "TITLE : NiO"            => none
  "# : NiO"                => none
  "#TITLE : a\n#DATE : b"  => none
  "#TITLE : a\rb"          => none
  ""                       => none
}

test "each known unit can do without a dash, in any case, bare or in brackets" {
  unit = each("eV keV kV nA uA s ms nm um mm cm dg mR".words().list())
  cased = each(Text(unit), unit.upper_ascii(), unit.lower_ascii())
  word = each(cased, "({cased})")
  expect keyword_in("#A{each(" ", "\t")}{word}: 1") == "A"
  expect keyword_in("#A{word}: 1") == "A{word}".upper_ascii()
}

test "a line is kept as it was written" {
  line = each("#TIME        : 12:00", "#BeamKV   -kV:120.0  ", "##Note:", "#A : \"b\", c")
  expect Entry.parse(line)?.line() == line
}

test "checksums are left out, and the lines around the data come last" {
  header = of("#SPECTRUM : go|#B : 1|#CHECKSUM : 9|#A : 2|#crc32c : 0F|#B : 3")
  expect header.keywords() == ["B", "A", "B", "SPECTRUM", "ENDOFDATA"]
  expect header.data_start.line() == "#SPECTRUM : go"
  expect header.data_end.line() == "#ENDOFDATA   : "
}

test "a value is looked up only if there's no doubt about it" {
  header = of("#OFFSET -eV:  1.5 |##OFFSET : 2|#NPOINTS : 3|#NPOINTS : 4")
  expect header.need("OFFSET") == "1.5"
  expect header.get("XPERCHAN") is none
  expect header.need("XPERCHAN") fails :missing_keywords(["XPERCHAN"])
  expect header.get("NPOINTS") fails :repeated_keyword("NPOINTS")
}
