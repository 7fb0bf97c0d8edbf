fn line_for(argument: Str) -> Text { parse(argument).entry.line() }

test line_for {
  "title=Copper, net" => "#TITLE       : Copper, net"
  " #Time Zone =UTC"  => "#TIME ZONE   : UTC"
  "##stage=tilt=15"   => "##STAGE      : tilt=15"
  "COMMENT="          => "#COMMENT     : "
  "COMMENT= a: b "    => "#COMMENT     :  a: b "
  "offset voltage=3"  => "#OFFSET VOLTAGE: 3"
  "##OFFSET=3"        => "##OFFSET     : 3"
  "Spectrum ID=42"    => "#SPECTRUM ID : 42"
  "spot µ=2 µm"       => "#SPOT µ      : 2 µm"
}

test "a setting is one line, of a keyword, an equals sign and a value" {
  expect parse(each("TITLE", "")) fails :no_equals_sign
  expect parse(each("A=b\n", "A=b\rc", "A\n=b", "\rA=b")) fails :line_break
  expect parse(
    each("=b", "#=b", "# A=b", "BEAMKV-kV=1", "A mm=1", "A:=b", "A,B=c")
  ) fails :not_a_keyword
}

test "the keywords that the data decides can't be set, nor those that aren't carried" {
  expect parse(
    "{each("NPOINTS", "ncolumns", "#DATATYPE", " XPERCHAN ", "Offset")}=1"
  ) fails :describes_data
  expect parse("{each("SPECTRUM", "#endofdata", "CHECKSUM", "crc32c")}=1") fails :not_carried
}

test "a keyword can't be set twice, however it's written" {
  expect parse_all(["A=1", "B=2", each("A=1", " #a =3")]) fails :repeated
  expect parse_all(["A=1", "##A=1"]).size == 2
}
