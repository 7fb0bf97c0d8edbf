// A spectrum's keyword lines, each kept as it was written.
part proofs/header

import ./header_text { changes_only, is_carried, is_one_line, is_word, keeps_names, values }
import ./refusal { Refusal }

// The standard puts the colon in column 14.
const label_width = 13
const blanks = ascii_set(" \t")

// The units that need no dash before them, in capitals.
const units: List<Text> = [
  "EV", "KEV", "KV", "NA", "UA", "S", "MS", "NM", "UM", "MM", "CM", "DG", "MR",
]

// One line, such as "#BEAMKV   -kV: 120.0".
pub type Entry {
  // In capitals, without its unit or its first #. So a user-defined ##OFFSET isn't OFFSET.
  pub readonly keyword: Text,
  // All that comes before the first colon, and all that comes after it.
  pub readonly label: Text,
  pub readonly rest: Text,
}
  // It can be written as one line, which reads back the same.
  claim is_split_line(@keyword, @label, @rest)

pub spec fn is_split_line(keyword: [u8], label: [u8], rest: [u8]) -> Bool {
  opaque
  line = label + ":" + rest
  header_text.is_valid(line)
    and header_text.keyword(line) == keyword
    and header_text.label(line) == label
    and header_text.rest(line) == rest
}

pub spec fn Entry.bytes(self) -> [u8] { @label + ":" + @rest }

// Returns the keyword in a name such as "BeamKV -kV", which has lost its first #. It's empty unless
// the name starts right there.
pub fn keyword_of(name: Str) -> Text {
  claim result == header_text.keyword_of(name)

  if name.first_bytes(1) is " " | "\t" { return "" }
  whole = name.upper_ascii().trim_end()
  keyword = whole[..unit_start(whole)].trim_end()

  // The lines around the data have no unit, so "Spectrum-2" is a keyword of its own.
  if is_marker(keyword) { whole } else { keyword }
}

// Returns the name's size if it has no unit.
fn unit_start(name: Str) -> Int {
  claim result == header_text.unit_start(name)

  if name.find('-') is some(dash) { return dash }
  blank = name.bytes.find_last_where(byte => blanks.has(byte)) else return name.size
  if is_unit(name[blank + 1..]) { blank } else { name.size }
}

fn is_unit(word: Str) -> Bool {
  claim result == header_text.is_unit(word)

  units.has(word.strip_prefix("(")?.strip_suffix(")") else word)
}

pub fn is_marker(keyword: Str) -> Bool { keyword == "SPECTRUM" or keyword == "ENDOFDATA" }

// Returns none unless the text is one line of the form "#KEYWORD : value".
pub fn Entry.parse(line: Str) -> Entry? {
  claim (result is not none) == header_text.is_valid(line)
  claim if result is some(entry) {
    entry.keyword == header_text.keyword(line) and (entry.bytes() == line or not line.has(':'))
  }

  // No line stands in for a keyword that isn't its own name.
  claim if result is some(entry) { header_text.spells(entry.label, entry.keyword) }

  if line.has('\n') or line.has('\r') { return none }
  (label, rest) = line.cut(':')
  keyword = keyword_of(try label.strip_prefix("#"))
  if keyword.is_empty() { return none }

  // The lines around the data have no value to speak of, so some programs leave out the colon.
  if rest is none and not is_marker(keyword) { return none }
  proof label_decides_keyword(line, rest else "")
  proof label_spells_keyword(label)
  Entry { keyword, label, rest: rest else "" }
}

pub spec fn is_plain(keyword: [u8]) -> Bool {
  keyword.size > 0 and every byte in keyword { 'A' <= byte <= 'Z' }
}

// The label is just the keyword, padded as the standard has it.
pub spec fn Entry.has_bare_label(self) -> Bool {
  @label == "#" + @keyword + repeated_byte(' ', label_width - ("#" + @keyword.bytes).char_count())
}

// Makes a line for one of the program's own keywords. They're plain, so it's proved to be well
// formed and to have no unit, and it needn't be parsed.
fn Entry.standard(keyword: Str, value: Str) -> Entry {
  proved require is_plain(keyword), is_one_line(value)

  proof padded_keyword_splits(
    keyword,
    label_width - ("#" + keyword.bytes).char_count(),
    " " + value.bytes,
  )
  Entry { keyword, label: padded_label(keyword), rest: " {value}" }
}

// Makes the same line for a keyword that the user gave. That could be any text, so the line has to
// be parsed, and this returns none unless it's a header line.
pub fn Entry.padded(keyword: Str, value: Str) -> Entry? {
  Entry.parse("{padded_label(keyword)}: {value}")
}

fn padded_label(keyword: Str) -> Text { "#{keyword}".pad_end(label_width) }

// Returns this keyword's line with another label and value.
pub fn Entry.reworded(self, label: Str, rest: Str) -> Entry {
  proved require not label.has(':')
  claim result.keyword == @keyword and result.label == label and result.rest == rest

  if Entry.parse("{label}:{rest}") is some(entry) and entry.keyword == @keyword { return entry }
  panic("a line that's reworded keeps its keyword")
}

pub fn Entry.line(self) -> Text { "{@label}:{@rest}" }

// The whole label, unit included, in a form that ignores case and blanks.
pub fn Entry.full_name(self) -> List<u8> {
  claim result == header_text.full_name(@bytes())

  @label.bytes.filter(byte => not byte.is_space()).map(byte => byte.upper_ascii())
}

pub fn Entry.value(self) -> Str { @rest.trim() }

// CRC32C took the place of CHECKSUM in a later edition of the format.
pub fn is_checksum(keyword: Str) -> Bool { keyword == "CHECKSUM" or keyword == "CRC32C" }

pub type Header {
  pub readonly entries: List<Entry>,
  // The lines just before and just after the data.
  pub readonly data_start: Entry,
  pub readonly data_end: Entry,
}
  // So no checksum can be written.
  claim every entry in @entries { is_carried(entry.keyword) }
  claim @data_start.keyword == "SPECTRUM" and @data_end.keyword == "ENDOFDATA"

// The lines that come before SPECTRUM.
pub spec fn Header.lines(self) -> [[u8]] { @entries.map(entry => entry.bytes()) }

pub fn Header.new() -> Header {
  Header {
    entries: [],
    data_start: Entry.standard("SPECTRUM", "Spectral Data Starts Here"),
    data_end: Entry.standard("ENDOFDATA", ""),
  }
}

// Takes a file's next line. It leaves out a checksum, which would be wrong for any file that we
// write.
pub fn Header.add_as_read(edit self, take entry: Entry) {
  spec is_kept = not ["CHECKSUM", "CRC32C", "SPECTRUM", "ENDOFDATA"].has((old entry).keyword)
  claim @entries == if is_kept { old @entries + [old entry] } else { old @entries }

  if entry.keyword == "SPECTRUM" {
    @data_start = entry
  } else if entry.keyword == "ENDOFDATA" {
    @data_end = entry
  } else if not is_checksum(entry.keyword) {
    @entries.push(entry)
  }
}

// Returns the keywords in the order in which an EMSA/MAS file has them.
pub fn Header.keywords(self) -> List<Text> {
  claim result == header_text.keywords(@lines())

  var keywords = @entries.map(entry => entry.keyword)
  keywords.push(@data_start.keyword)
  keywords.push(@data_end.keyword)
  keywords
}

// This is for keywords that say how to read the data, so it refuses to choose between two values.
pub fn Header.get(self, keyword: Str) -> Str? {
  claim fails == (values(@lines(), keyword).size > 1)
  claim if succeeds { result == values(@lines(), keyword).first() }

  proof values_of_entries(@entries, keyword)
  if @entries.count(entry => entry.keyword == keyword) > 1 {
    fail Refusal.repeated_keyword(keyword)
  }

  at = try @entries.find_where(entry => entry.keyword == keyword)
  @entries[at].value()
}

// Like `get`, for a keyword that the data can't be read without.
pub fn Header.need(self, keyword: Str) -> Str {
  @get(keyword) else fail Refusal.missing_keywords([keyword])
}

// Replaces a keyword's value and keeps its unit, or else inserts a line.
pub fn Header.set_value(edit self, keyword: Str, value: Str, following: [Text]) {
  proved require is_plain(keyword), is_carried(keyword), is_word(value)
  claim header_text.sets_only((old self).lines(), @lines(), keyword, value)
  claim changes_only((old self).lines(), @lines(), keyword)
  claim keeps_names((old self).lines(), @lines())

  // With nothing to go before, a new line goes last, and every other keeps its place.
  claim if following.size == 0 {
    @entries.size >= (old @entries).size
      and (every at, entry in old @entries { entry.keyword == keyword or @entries[at] == entry })
      and (every at, entry in old @entries { @entries[at].label == entry.label })
      and every at in (old @entries).size..@entries.size { @entries[at].has_bare_label() }
  }

  match @entries.find_where(entry => entry.keyword == keyword) {
    some(at) => {
      proof label_decides_keyword(@entries[at].bytes(), " " + value.bytes)
      @entries[at].rest = " {value}"
      proof replacing_an_entry(old @entries, at, @entries[at], value)
      proof labels_keep_names(old self, self)
    }
    none => @insert_in_order(Entry.standard(keyword, value), following)
  }
}

pub fn Header.replace_at(edit self, at: Size, take entry: Entry) {
  proved require at < @entries.size, entry.keyword == @entries[at].keyword

  @entries[at] = entry
}

// Adds a line just before the first that has one of the following keywords, or else at the end.
fn Header.insert_in_order(edit self, take entry: Entry, following: [Text]) {
  proved require is_carried(entry.keyword),
    every other in @entries { other.keyword != entry.keyword }
  claim changes_only((old self).lines(), @lines(), (old entry).keyword)
  claim keeps_names((old self).lines(), @lines())
  claim header_text.sets_only(
    (old self).lines(),
    @lines(),
    (old entry).keyword,
    (old entry).rest.trim(),
  )
  claim if following.size == 0 { @entries == old @entries + [old entry] }

  at = @entries.find_where(other => following.has(other.keyword)) else @entries.size
  proof inserting_an_entry(@entries, at, entry)
  @entries.insert(at, entry)
}

// Inserts a line, unless there's one with this keyword.
pub fn Header.insert_if_missing(edit self, keyword: Str, value: Str, following: [Text]) {
  proved require is_plain(keyword), is_carried(keyword), is_one_line(value)
  claim keeps_names((old self).lines(), @lines())
  claim if values((old self).lines(), keyword).size > 0 {
    self == old self
  } else {
    changes_only((old self).lines(), @lines(), keyword)
      and header_text.sets_only((old self).lines(), @lines(), keyword, (" " + value.bytes).trim())
  }

  proof values_of_entries(@entries, keyword)
  if @entries.any(entry => entry.keyword == keyword) { return }
  @insert_in_order(Entry.standard(keyword, value), following)
}

// Leaves just one line with this entry's keyword, which has its value. That's the first such line,
// with its name and unit, or else the entry itself is inserted. Lines with different names, such as
// ##ALPHA-1 and ##ALPHA-2, may mean different things, so it refuses to choose between them.
pub fn Header.merge_and_set_value(edit self, entry: Entry, following: [Text]) {
  proved require is_carried(entry.keyword)
  claim succeeds == header_text.has_one_name((old self).lines(), entry.keyword)
  claim changes_only((old self).lines(), @lines(), entry.keyword)
  claim keeps_names((old self).lines(), @lines())

  match @entries.find_where(other => other.keyword == entry.keyword) {
    some(at) => {
      proof first_decides_names(self, at)
      @check_one_name(@entries[at])
      proof label_decides_keyword(@entries[at].bytes(), entry.rest)
      first = Entry { ..@entries[at], rest: entry.rest }
      @entries.retain(other => other.keyword != entry.keyword)
      proof dropping_entries(old @entries, entry.keyword)
      proof earlier_entries_stay(old @entries, at, entry.keyword)
      proof inserting_an_entry(@entries, at, first)
      proof merging_entries(old @entries, at, first)
      @entries.insert(at, first)
    }
    none => @insert_in_order(entry, following)
  }
}

fn Header.check_one_name(self, first: Entry) {
  claim succeeds == share_name(@entries, first)

  name = first.full_name()
  for other in @entries {
    if other.keyword == first.keyword and other.full_name() != name {
      fail Refusal.several_names(first.keyword, first.label.trim(), other.label.trim())
    }
  }
}
