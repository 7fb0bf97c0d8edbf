import ./header as headers
import ./spectrum { Point }

fn chosen(lines: Str, energies: Str) -> Layout {
  points = energies.words().map(word => Point { energy: number.of(word), count: number.of("1") })
  choose(Spectrum(headers.of(lines.words().list()), points))
}

fn header_for(lines: Str, energies: Str) -> Text {
  chosen(lines, energies).header.entries.map(entry => entry.line()).join("|")
}

test "a header that suits the energies is left alone" {
  lines = "#NCOLUMNS:4 #DATATYPE:y #XPERCHAN:5E-1 #OFFSET:+1."
  layout = chosen(lines, each("1.0 1.5 2.0", "1", ""))
  expect layout.is_y_only and layout.changes.is_empty()
  expect layout.header == headers.of(lines.words().list())
}

test header_for {
  "#DATATYPE:XY #XPERCHAN-eV:3 #OFFSET:0", "5 7 9" => "#DATATYPE: Y|#XPERCHAN-eV: 2|#OFFSET: 5"
  "#DATATYPE:Y #XPERCHAN:3 #OFFSET:0", "5"         => "#DATATYPE:Y|#XPERCHAN:3|#OFFSET: 5"
  "#DATATYPE:Y #XPERCHAN: #OFFSET:?", ""           => "#DATATYPE:Y|#XPERCHAN: 1|#OFFSET: 0"
  "#NCOLUMNS:5 #DATATYPE:Y #OFFSET:0", "5 7 8"     => "#NCOLUMNS: 1|#DATATYPE: XY|#OFFSET:0"
  "#NCOLUMNS:2 #DATATYPE:XY #OFFSET:0", "5 7 8"    => "#NCOLUMNS:2|#DATATYPE:XY|#OFFSET:0"
  "##OFFSET:0", "5 4"                              => "##OFFSET:0|#DATATYPE    : Y|#XPERCHAN    : -1|#OFFSET      : 5"
}

test "each value that's replaced is reported" {
  expect chosen("#DATATYPE:XY #XPERCHAN:3 #OFFSET:5", "5 7").changes == [
    Change { keyword: "DATATYPE", was: "XY", now: "Y" },
    Change { keyword: "XPERCHAN", was: "3", now: "2" },
  ]
}
