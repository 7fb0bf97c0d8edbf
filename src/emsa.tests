const counts_only = """
  #NPOINTS     : 3.
  #NCOLUMNS    : 2.
  #DATATYPE    : Y
  #XPERCHAN -eV: 0.1
  #OFFSET      : -0.1
  #SPECTRUM    :
  5, 6.0,
  7E+00,
  #ENDOFDATA   :
  """

// Returns the points, or the reason for refusing the file.
fn outcome(text: Str) -> Text {
  found = read(text, Required.nothing()) catch e { return e.message() }
  found.points.map(point => "{point.energy.text}={point.count.text}").join(" ")
}

fn edited(from: Str, to: Str) -> Text { outcome(counts_only.replace(from, to)) }

fn pairs(lines: Str) -> Text { outcome("#DATATYPE : xy\n#SPECTRUM\n{lines}\n#ENDOFDATA\n") }

const three_points = "-0.1=5 0.0=6.0 0.1=7E+00"

test "counts alone get their energies, whatever ends the lines" {
  expect edited("\n", each("\n", "\r\n", "\r", "\n\n  ")) == three_points
}

test "a checksum or a Ctrl-Z may follow the data" {
  expect outcome(counts_only + each("\n#CHECKSUM    : 1234\n\n", "\n\u{1a}")) == three_points
}

test "a line that only begins with the word checksum may not follow the data" {
  expect outcome(counts_only + "\n#CHECKSUM TYPE: none")
    == "line 10: only a checksum may follow #ENDOFDATA"
}

test pairs {
  "1.5, 10\n2, 20,\n9\t30" => "1.5=10 2=20 9=30"
  "1,10, 2,20\n3 30 4 40"  => "1=10 2=20 3=30 4=40"
  ""                       => ""
  "1, 10, 2\n20"           => "line 3: an energy has no count, though #DATATYPE is XY"
  "1, 10\n2,, 20"          => "line 4: a value is missing"
}

test edited {
  ": 3.", ": 4"             => "#NPOINTS declares 4 points, but the data has 3"
  ": 3.", ": 1"             => "#NPOINTS declares 1 point, but the data has 3"
  "7E+00,", ""              => "#NPOINTS declares 3 points, but the data has 2"
  ": 3.", ": 3.5"           => "#NPOINTS must be a whole number of 0 or more, but is \"3.5\""
  ": 2.", ": 0"             => "#NCOLUMNS must be a whole number of 1 or more, but is \"0\""
  ": Y", ": YX"             => "#DATATYPE must be Y or XY, but is \"YX\""
  ": 0.1", ":"              => "#XPERCHAN must be a number, but is \"\""
  "#OFFSET", "##OFFSET"     => "required keyword #OFFSET is missing"
  "#DATATYPE", "#TYPE"      => "required keyword #DATATYPE is missing"
  "#SPECTRUM", "#START"     => "required keyword #SPECTRUM is missing"
  "#ENDOFDATA   :", ""      => "required keyword #ENDOFDATA is missing"
  "#NCOLUMNS", "#NPOINTS"   => "#NPOINTS is given more than once"
  "#NCOLUMNS", "NCOLUMNS"   => "line 2: expected a header line of the form #KEYWORD : value"
  "#NCOLUMNS", "#ENDOFDATA" =>
    "required keywords are out of order: #SPECTRUM must come before #ENDOFDATA"
  "6.0", "NaN"              => "line 7: \"NaN\" isn't a decimal number with an exponent within ±999"
  "DATA   :", "DATA :\n8"   => "line 10: only a checksum may follow #ENDOFDATA"
}

test "the required keywords are checked" {
  expect read(counts_only, Required.parse("OFFSET,NPOINTS")) fails :out_of_order(
    "OFFSET",
    "NPOINTS",
  )
  expect read(counts_only, Required.standard()) fails :missing_keywords(_)
}

test "a header that couldn't be rewritten is refused, even where the pairs don't need it" {
  expect outcome("#DATATYPE : XY\n#OFFSET : 1\n#OFFSET : 2\n#SPECTRUM\n#ENDOFDATA")
    == "#OFFSET is given more than once"
}
