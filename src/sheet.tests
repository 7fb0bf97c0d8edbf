// Returns the CSV as we would write it, or the reason for refusing it.
fn rewritten(text: Str) -> Text {
  write(read(text, Required.nothing()) catch e { return e.message() })
}

test "what we write reads back the same" {
  text = """
    #TITLE       ,": a, ""b"" "
    #TIME,: 12:00
    "##A,B",:=1+1
    #SPECTRUM,: here
    #ENDOFDATA,:
    energy,count
    1.50,-2E+3

    """
  expect rewritten(text) == text
}

test "a sheet may have been typed or saved by a spreadsheet" {
  text = each(
    "#A,: b\r\nEnergy (eV), Counts\r\n 1 , 2 \r\n",
    "#A,: b,\n,,\nenergy,count,\n\n\"1\",\"2\",\n,,\n",
    "#A: b\n#CHECKSUM,: 5\n1,2",
  )
  expect rewritten(text) == "#A,: b\nenergy,count\n1,2\n"
}

const bad_header_row = "line 1: expected a header row of the form #KEYWORD,: value"

test rewritten {
  "#NPOINTS,: 2\n1,2"  => "#NPOINTS declares 2 points, but the data has 1"
  "#A,b"               => bad_header_row
  "#A,: b, c"          => bad_header_row
  "#A: b,: c"          => bad_header_row
  "#A,\": b\n#C : d\"" => bad_header_row
  "1,2\n3,\"4"         => "line 2: a quote isn't closed"
  "1,2\n3,"            => "line 2: expected an energy, a comma and a count, but found 1 cell"
  "1;2"                => "line 1: expected an energy, a comma and a count, but found 1 cell"
  "1,2,3"              => "line 1: expected an energy, a comma and a count, but found 3 cells"
  ",2"                 => "line 1: a value is missing"
}

test "only the header and the column names may be words" {
  text = each("1,energy", "1o,2", "1,2\nenergy,count", "1,2\n#A,: b", "\"1,5\",2")
  expect read(text, Required.nothing()) fails :bad_line(_, :not_a_number(_))
}

test "the columns may have any names, if the first is for energies" {
  names = each("keV,Intensity", "Energy,Net", " E (EV) , y", "loss_kev,x2", "ENERGYLOSS,n")
  expect rewritten("{names}\n1,2") == "energy,count\n1,2\n"
}

test "other words aren't taken for the columns' names" {
  names = each("channel,counts", "meV,counts", "keVs,n", "(keV),n", "1 eV,n", "keV,5", "energy,µ")
  expect read("{names}\n1,2", Required.nothing()) fails :bad_line(1, :not_a_number(_))
}

test "columns are swapped if only the second name starts with energy" {
  first = each("count", "counts per eV", "keV", "Net energy (eV)")
  second = each("energy", " ENERGY (eV)", "Energyloss")
  expect read("{each("", "#A,: b")}\n{first},{second}\n1,2", Required.nothing()) fails :bad_line(
    2,
    :swapped_columns(_),
  )
}

test "other names pass, even if the columns are swapped" {
  names = each(" energy,Energy", "keV,Net energy", "counts per eV,E")
  expect rewritten("{names}\n1,2") == "energy,count\n1,2\n"
}

test "the unit in any name for the energies is compared" {
  expect rewritten("#XUNITS,: eV\nkeV,Net\n1,2")
    == "energy units disagree: #XUNITS is in eV, but the energy column is in keV"
}

test "the required keywords are checked" {
  expect read("#A,: 1\n#B,: 2", Required.parse("B,A")) fails :out_of_order("B", "A")
  expect read("energy,count\n1,2", Required.standard()) fails :missing_keywords(_)
}

fn order_verdict(keywords: Str, list: Str) -> Text {
  required = Required.parse(list)
  rows = keywords.words().map(keyword => "#{keyword},: x\n").join("")
  _ = read(rows, required) catch e {
    return if e is :out_of_order(first, second) { "{first} before {second}" } else { e.message() }
  }

  "accepted"
}

test order_verdict {
  "A SPECTRUM ENDOFDATA", "A,SPECTRUM,ENDOFDATA" => "accepted"
  "A ENDOFDATA", "A,SPECTRUM,ENDOFDATA"          => "accepted"
  "A SPECTRUM", "A,SPECTRUM,ENDOFDATA"           => "accepted"
  "A", "A,SPECTRUM,ENDOFDATA"                    => "accepted"
  "ENDOFDATA SPECTRUM A", "A"                    => "accepted"
  "SPECTRUM A", "A,SPECTRUM"                     => "A before SPECTRUM"
  "ENDOFDATA A", "A,ENDOFDATA"                   => "A before ENDOFDATA"
  "ENDOFDATA SPECTRUM", "SPECTRUM,ENDOFDATA"     => "SPECTRUM before ENDOFDATA"
  "SPECTRUM A SPECTRUM", "A,SPECTRUM"            => "A before SPECTRUM"
  "SPECTRUM A", "SPECTRUM,A"                     => "SPECTRUM before A"
}
