import ./convert
import ./header as headers
import ./refusal { Refusal }

// Takes rows and settings that are separated by |, and returns the header's lines in the same way.
fn header_with(rows: Str, arguments: Str, list: Str) -> Text {
  settings = setting.parse_all(arguments.split('|').map(argument => Text(argument)))
  read = sheet.parse(rows.replace("|", "\n"))
  required = Required.parse(list)
  (amended, _) = spectrum_of(read, none, settings, required) catch e { return e.message() }
  headers.joined(amended.header)
}

test "the first line keeps its name, unit and place, and later ones are dropped" {
  expect header_with("#A:1|#beamkv -kV:2|#B:3|#BEAMKV-KV :4|##BEAMKV:5", "BeamKV=200", "")
    == "#A:1|#beamkv -kV: 200|#B:3|##BEAMKV:5"
}

test "a keyword whose lines have different names can't be set, though another can" {
  rows =
    "#BEAMKV -kV:2|#B:3|#beamkv-kv:4|{each("#BEAMKV", "#BEAMKV kV", "#BEAMKV -", "#BEAMKV -V")}:5"
  expect header_with(rows, "BeamKV=200", "").starts_with("can't set #BEAMKV, since")
  expect header_with(rows, "B=b", "") == rows.replace("#B:3", "#B: b")
}

test "an added line goes before the first line that follows it in the required list" {
  expect header_with("#A:1|#X:2|#C:3|#D:4", "B=b", "A,B,C,D")
    == "#A:1|#X:2|#B           : b|#C:3|#D:4"
  expect header_with("#DATE:1|#A:2", "TITLE=t", each("A,TITLE", "TITLE,SPECTRUM"))
    == "#DATE:1|#A:2|#TITLE       : t"
}

test "a keyword that isn't required is placed by the standard list, or else last" {
  expect header_with("#A:1|#YUNITS:2|#DATE:3", "Z=z|TITLE=t|Y=y", "A")
    == "#A:1|#TITLE       : t|#YUNITS:2|#DATE:3|#Z           : z|#Y           : y"
}

test "the order is checked after the settings" {
  expect header_with("#A:1|#B:2|#A:3", "A=a", "A,B") == "#A: a|#B:2"
  expect header_with("#A:1|#SPECTRUM:|#A:3", "A=a", "A,SPECTRUM") == "#A: a"
  expect header_with("#B:2|#A:3", "A=a", "A,B").ends_with("#A must come before #B")
  expect header_with("#SPECTRUM:|#A:3", "A=a", "A,SPECTRUM").ends_with("before #SPECTRUM")
}

test "the units are checked after the settings" {
  expect header_with("#XUNITS:eV|#XUNITS:keV|keV,n", "XUNITS=keV", "") == "#XUNITS: keV"
  expect header_with("#OFFSET -eV:1", "XUNITS=keV", "")
    == "energy units disagree: #OFFSET is in eV, but #XUNITS is in keV"
}

test "a CSV with header rows is still refused for its point count" {
  expect header_with("#NPOINTS:2|1,5", "A=a", "")
    == "#NPOINTS declares 2 points, but the data has 1"
}

// A slow model of --header and --set, which shares no code with them.

const standard_list =
  "FORMAT,VERSION,TITLE,DATE,TIME,OWNER,NPOINTS,NCOLUMNS,XUNITS,YUNITS,DATATYPE,XPERCHAN,OFFSET"

data Line { keyword: Text, label: Text, value: Text }

data Model {
  lines: List<Line>,
  required: List<Text>,
  corrected: List<Text> = [],
  is_in_doubt: Bool = false,
}

fn Model.value(self, keyword: Str) -> Text? {
  @lines.first_where(line => line.keyword == keyword)?.value
}

fn Model.set(edit self, keyword: Str, value: Str) {
  names = @lines
    .filter(line => line.keyword == keyword)
    .map(line => line.label.lower_ascii().words().list().join(""))
  if Set.of(names).size > 1 { @is_in_doubt = true }

  var lines = List<Line>()
  for line in @lines {
    if line.keyword != keyword {
      lines.push(line)
    } else if not lines.any(earlier => earlier.keyword == keyword) {
      lines.push(Line { ..line, value })
    }
  }

  if @value(keyword) is none {
    order = if @required.has(keyword) { @required } else { items(standard_list) }
    rank = order.find(keyword) else order.size
    var at = 0
    while at < lines.size and (order.find(lines[at].keyword) else -1) <= rank { at += 1 }
    lines.insert(at, Line { keyword, label: "#{keyword}".pad_end(13), value })
  }

  @lines = lines
}

// With no right value, any that's there will do.
fn Model.describe(edit self, keyword: Str, right: Text?, otherwise: Str = "") {
  was = @value(keyword) else return @set(keyword, right else otherwise)
  if right is some(value) and was.trim_suffix(".") != value {
    @corrected.push(keyword)
    @set(keyword, value)
  }
}

fn Model.fit(edit self, energies: [Int], is_even: Bool) {
  becomes_pairs = not is_even and @value("DATATYPE") != "XY"
  @describe("FORMAT", none, "EMSA/MAS Spectral Data File")
  @describe("VERSION", none, "1.0")
  @describe("NPOINTS", "{energies.size}")
  @describe("NCOLUMNS", if becomes_pairs { "1" } else { none }, "1")
  @describe("DATATYPE", if is_even { "Y" } else { "XY" })
  @describe("XPERCHAN", if energies is [a, b, ..] { "{b - a}" } else { none }, "1")
  @describe("OFFSET", if energies is [a, ..] { "{a}" } else { none }, "0")
}

fn Model.is_acceptable(self) -> Bool {
  var found = @lines.map(line => line.keyword).filter(keyword => @required.has(keyword))
  found.dedup()
  found == @required
    and not @is_in_doubt
    and not (@lines.any(line => line.label.ends_with("-eV"))
      and @lines.any(line => line.value == "keV"))
}

fn items(list: Str) -> List<Text> { list.replace(",", " ").words().map(word => Text(word)) }

table Key  | keyword: Str | label: Str      | value: Str {
  format   | "FORMAT"     | "#Format"       | "mine"
  title    | "TITLE"      | "#title  "      | "a, b "
  owner    | "OWNER"      | "#OWNER"        | ""
  xunits   | "XUNITS"     | "#XUNITS"       | "keV"
  beam     | "BEAMKV"     | "#BEAMKV -kV"   | "120"
  tight    | "BEAMKV"     | "#beamkv-\tk v" | "80"
  undashed | "BEAMKV"     | "#BEAMKV kV"    | "100"
  sequel   | "TITLE"      | "#TITLE-2"      | "c"
  own      | "#OFFSET"    | "##OFFSET"      | "µ"
}

table Demand | list: Str {
  nothing    | ""
  few        | "TITLE,NPOINTS"
  backwards  | "OFFSET,BEAMKV,OWNER,VERSION"
  basic      | "FORMAT,VERSION,TITLE,NPOINTS,NCOLUMNS,DATATYPE,XPERCHAN,OFFSET"
}

// A file of two points, with other lines before and after those that describe them.
data Lender { before: (Key?, Key?, Key?), after: Key?, is_pairs: Bool, is_complete: Bool }

fn lines_for(keys: [Key?]) -> List<Line> {
  keys
    .filter_map(key => key)
    .map(key => Line { keyword: key.keyword, label: key.label, value: key.value })
}

fn Lender.lines(self) -> List<Line> {
  // Only a setting mixes the units, since a file that has them mixed can't be borrowed from.
  offset_unit = if [@before.0, @before.1, @before.2, @after].has(:xunits) { "" } else { " -eV" }
  var lines = lines_for([@before.0, @before.1, @before.2])
  for (keyword, unit, value, is_needed) in [
    ("NPOINTS", "", "2.", false),
    ("NCOLUMNS", "", "2", false),
    ("DATATYPE", "", if @is_pairs { "XY" } else { "Y" }, true),
    ("XPERCHAN", "", "1.", not @is_pairs),
    ("OFFSET", offset_unit, "0", not @is_pairs),
  ] {
    if is_needed or @is_complete {
      lines.push(Line { keyword, label: "#{keyword}{unit}", value })
    }
  }

  lines + lines_for([@after])
}

fn written(lines: [Line]) -> Text { lines.map(line => "{line.label}: {line.value}\r\n").join("") }

test "two columns get the header that the model gives them, and come back" (
  lender: Lender?,
  keys: List<Key>,
  demand: Demand,
  steps: (u8?, u8?, u8?, u8?),
) {
  var energies = List<Int>()
  for step in [steps.0, steps.1, steps.2, steps.3].filter_map(step => step) {
    energies.push((energies.last() else 0) + Int(step) % 3)
  }

  var gaps = Set<Int>()
  for at in 1..energies.size { gaps.add(energies[at] - energies[at - 1]) }
  is_even = gaps.size <= 1
  var model = Model { lines: lender?.lines() else [], required: items(demand.list) }
  borrowed = if lender is some(file) {
    data = if file.is_pairs { "0, 77\n1, 88" } else { "77, 88" }
    convert.borrow("{written(model.lines)}#CHECKSUM: 1\n#Spectrum: go\n{data}\n#ENDOFDATA:\n")
  } else {
    none
  }

  model.fit(energies, is_even)
  var arguments = List<Text>()
  for key in keys.first_items(4) {
    start = "#{key.keyword.lower_ascii()}="
    if arguments.any(earlier => earlier.starts_with(start)) { continue }
    arguments.push(start + key.value)
    model.set(key.keyword, key.value)
  }

  rows = energies.map(energy => "{energy},{energy}.50\n").join("")
  settings = setting.parse_all(arguments)
  required = Required.parse(demand.list)
  output = convert.run_amended(rows, borrowed, settings, required) catch Refusal(_) {
    expect not model.is_acceptable()
    return
  }

  expect model.is_acceptable()
  start = if lender is none { "#SPECTRUM " } else { "#Spectrum: go\r\n" }
  expect output.bytes.starts_with(written(model.lines) + start)
  expect output.changes.map(change => change.keyword) == model.corrected
  expect convert.run(:to_csv, output.bytes, required).bytes.ends_with("energy,count\n{rows}")
}
