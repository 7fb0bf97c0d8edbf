import ./header as headers
import ./spectrum { Point }

fn points_at(energies: Str) -> List<Point> {
  energies.words().map(word => Point { energy: number.of(word), count: number.of("1") })
}

fn chosen(lines: Str, energies: Str) -> Layout {
  choose(Spectrum(headers.of(lines), points_at(energies)))
}

fn header_for(lines: Str, energies: Str) -> Text { headers.joined(chosen(lines, energies).header) }

test "a header that suits the energies is left alone" {
  lines = "#NCOLUMNS:4|#DATATYPE:y|#XPERCHAN:5E-1|#OFFSET:+1."
  layout = chosen(lines, each("1.0 1.5 2.0", "1", ""))
  expect layout.is_y_only and layout.changes.is_empty()
  expect layout.header == headers.of(lines)
}

test header_for {
  "#DATATYPE:XY|#XPERCHAN-eV:3|#OFFSET:0", "5 7 9" => "#DATATYPE: Y|#XPERCHAN-eV: 2|#OFFSET: 5"
  "#DATATYPE:Y|#XPERCHAN:3|#OFFSET:0", "5"         => "#DATATYPE:Y|#XPERCHAN:3|#OFFSET: 5"
  "#DATATYPE:Y|#XPERCHAN:|#OFFSET:?", ""           => "#DATATYPE:Y|#XPERCHAN: 1|#OFFSET: 0"
  "#NCOLUMNS:5|#DATATYPE:Y|#OFFSET:0", "5 7 8"     => "#NCOLUMNS: 1|#DATATYPE: XY|#OFFSET:0"
  "#NCOLUMNS:2|#DATATYPE:XY|#OFFSET:0", "5 7 8"    => "#NCOLUMNS:2|#DATATYPE:XY|#OFFSET:0"
  "##OFFSET:0", "5 4"                              => "##OFFSET:0|#DATATYPE    : Y|#XPERCHAN    : -1|#OFFSET      : 5"
}

test "each value that's replaced is reported" {
  expect chosen("#DATATYPE:XY|#XPERCHAN:3|#OFFSET:5", "5 7").changes == [
    Change { keyword: "DATATYPE", was: "XY", now: "Y" },
    Change { keyword: "XPERCHAN", was: "3", now: "2" },
  ]
}

// Leaves out FORMAT and VERSION, and the padding.
fn fitted(lines: Str, energies: Str) -> Text {
  layout = fit(headers.of(lines), points_at(energies), Required.standard())
  squeezed = headers.joined(layout.header).replace(" ", "")
  squeezed.strip_prefix("#FORMAT:EMSA/MASSpectralDataFile|#VERSION:1.0|")
    else panic("FORMAT and VERSION come first")
}

test fitted {
  "", "5 7 9"                  => "#NPOINTS:3|#NCOLUMNS:1|#DATATYPE:Y|#XPERCHAN:2|#OFFSET:5"
  "", "5e0 4 2.25"             => "#NPOINTS:3|#NCOLUMNS:1|#DATATYPE:XY|#XPERCHAN:-1.00|#OFFSET:5e0"
  "", "5"                      => "#NPOINTS:1|#NCOLUMNS:1|#DATATYPE:Y|#XPERCHAN:1|#OFFSET:5"
  "", ""                       => "#NPOINTS:0|#NCOLUMNS:1|#DATATYPE:Y|#XPERCHAN:1|#OFFSET:0"
  "#XPERCHAN:3|#OFFSET:2", "5" => "#NPOINTS:1|#NCOLUMNS:1|#DATATYPE:Y|#XPERCHAN:3|#OFFSET:5"
  "#NPOINTS:3.|#NCOLUMNS:2|#DATATYPE:xy|#XPERCHAN:2.0|#OFFSET:?", "5 7 8" => "#NPOINTS:3.|#NCOLUMNS:2|#DATATYPE:xy|#XPERCHAN:2.0|#OFFSET:5"
}

test "fitting a header reports its corrections, and not its additions" {
  header = headers.of("#NPOINTS: 6.|#DATATYPE: Y|#XPERCHAN: 3")
  expect fit(header, points_at("5 7 8"), Required.standard()).changes == [
    Change { keyword: "NPOINTS", was: "6.", now: "3" },
    Change { keyword: "DATATYPE", was: "Y", now: "XY" },
    Change { keyword: "XPERCHAN", was: "3", now: "2" },
  ]
}
