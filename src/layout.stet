// Chooses how a spectrum's data is written, and makes its header say so.
part proofs/layout

import ./axis
import ./header { Header, is_plain }
import ./header_text {
  declares_size, is_carried, is_usable, is_word, keeps_names, numeral_for, values, without,
}
import ./number { Number }
import ./numeral
import ./required { Required }
import ./spectrum { Point, Spectrum, are_on_axis, points_per_line }
import ./unit_text

// A header value that had to be replaced, which the user is told about.
pub data Change { keyword: Text, was: Text, now: Text }

pub fn Change.message(self) -> Text {
  "changed #{@keyword} from \"{@was}\" to \"{@now}\" to suit the data"
}

pub type Layout {
  pub readonly is_y_only: Bool,
  pub readonly header: Header,
  pub readonly changes: List<Change> = [],
}

// The keywords whose lines may be corrected or added whenever a spectrum is written.
pub spec fn corrected_keywords() -> [[u8]] { ["NCOLUMNS", "DATATYPE", "XPERCHAN", "OFFSET"] }

spec fn describes_data(keyword: [u8]) -> Bool { corrected_keywords().has(keyword) }

pub spec fn other_lines(lines: [[u8]]) -> [[u8]] {
  lines.filter(line => not describes_data(header_text.keyword(line)))
}

// Every line keeps its place, and only one that describes the data may change, or be added if it's
// missing. No unit is changed or added.
pub spec fn corrects_only(before: Header, after: Header) -> Bool {
  after.data_start == before.data_start
    and after.data_end == before.data_end
    and after.entries.size >= before.entries.size
    and (every at, entry in before.entries {
      after.entries[at].keyword == entry.keyword
        and after.entries[at].label == entry.label
        and (describes_data(entry.keyword) or after.entries[at] == entry)
    })
    and every at in before.entries.size..after.entries.size {
      describes_data(after.entries[at].keyword)
        and after.entries[at].has_bare_label()
        and every entry in before.entries { entry.keyword != after.entries[at].keyword }
    }
}

// The energies decide, whatever the header says, since they may have been edited in the CSV.
pub fn choose(spectrum: Spectrum) -> Layout {
  claim succeeds and result.is_y_only == axis.is_evenly_spaced(spectrum.energies())
  claim succeeds and corrects_only(spectrum.header, result.header)
  claim succeeds
    and is_usable(result.header.lines())
    and declares_size(result.header.lines(), spectrum.points.size)
  claim succeeds
    and header_text.has_datatype(result.header.lines(), if result.is_y_only { "Y" } else { "XY" })

  // Whoever reads counts alone with this header gets back every energy.
  claim if succeeds and result.is_y_only { are_on_axis(spectrum.points, result.header.lines()) }

  energies = spectrum.energies()
  spacing = axis.spacing(energies)
  var layout = Layout { is_y_only: spacing is not :uneven, header: spectrum.header }
  match spacing {
    :uneven => layout.describe_pairs()
    :even(step) => layout.describe_counts(energies.first(), step)
    :any_step => layout.describe_counts(energies.first(), none)
  }

  prove if layout.is_y_only { are_on_axis(spectrum.points, layout.header.lines()) } by {
    first_energy_and_step_suffice(
      spectrum.points,
      if spacing is :even(step) { step } else { none },
      layout.header.lines(),
    )
  }

  layout
}

// The keywords whose lines `fit` may correct or add.
pub spec fn fitted_keywords(lines: [[u8]]) -> [[u8]] {
  corrected_keywords()
    + ["NPOINTS"]
    + (if values(lines, "FORMAT").size == 0 { ["FORMAT"] } else { [] })
    + if values(lines, "VERSION").size == 0 { ["VERSION"] } else { [] }
}

// Makes a header describe points that it wasn't written for. Unlike `choose`, this counts them,
// gives pairs an offset and a step too, and adds each missing line in its place.
pub fn fit(take header: Header, points: [Point], required: Required) -> Layout {
  proved require is_usable(header.lines())

  spec before = (old header).lines()
  claim if succeeds {
    without(result.header.lines(), fitted_keywords(before))
      == without(before, fitted_keywords(before))
  }

  claim if succeeds { keeps_names(before, result.header.lines()) }

  energies = points.map(point => point.energy)
  is_y_only = axis.spacing(energies) is not :uneven
  offset = energies.first()
  step = axis.first_gap(energies)

  proof small_numerals()
  proof if offset is some(first) { numeral.is_one_word(first.text) }
  proof if step is some(gap) { numeral.is_one_word(gap.text) }
  var layout = Layout { is_y_only, header }
  layout.supply("FORMAT", "EMSA/MAS Spectral Data File", required)
  layout.supply("VERSION", "1.0", required)
  layout.supply("NPOINTS", "{points.size}", required)
  layout.supply("NCOLUMNS", "1", required)
  layout.supply("DATATYPE", if is_y_only { "Y" } else { "XY" }, required)
  layout.supply("XPERCHAN", step?.text else "1", required)
  layout.supply("OFFSET", offset?.text else "0", required)

  layout.describe_size(points.size)
  spec counted = layout.header
  prove without(counted.lines(), fitted_keywords(before))
    == without(before, fitted_keywords(before))
  prove keeps_names(before, counted.lines())
  if is_y_only {
    layout.describe_counts(offset, step)
  } else {
    layout.describe_pairs()
    layout.set_number("XPERCHAN", step, "1")
    layout.set_number("OFFSET", offset, "0")
  }

  proof corrections_keep_names(counted, layout.header)
  proof corrections_keep_other_lines(counted, layout.header)
  proof other_lines_decide(counted.lines(), layout.header.lines(), fitted_keywords(before))
  layout
}

fn Layout.supply(edit self, keyword: Str, value: Str, required: Required) {
  proved require is_plain(keyword), is_carried(keyword), header_text.is_one_line(value)
  proved require is_usable(@header.lines()), keyword != "NCOLUMNS" or value == "1"

  spec before = (old @header).lines()
  claim is_usable(@header.lines())
  claim if values(before, keyword).size > 0 { @header == old @header }
  claim header_text.changes_only(before, @header.lines(), keyword)
  claim keeps_names(before, @header.lines())
  claim keyword == "VERSION" or values(@header.lines(), "VERSION") == values(before, "VERSION")

  proof small_numerals()
  @header.insert_if_missing(keyword, value, required.following(keyword))
}

fn Layout.describe_size(edit self, size: Size) {
  proved require is_usable(@header.lines())
  claim is_usable(@header.lines())
  claim header_text.changes_only((old @header).lines(), @header.lines(), "NPOINTS")
  claim keeps_names((old @header).lines(), @header.lines())

  was = @header.need("NPOINTS")
  if number.parse(was)?.to_int() == size { return }
  @changes.push(Change { keyword: "NPOINTS", was, now: "{size}" })
  @header.set_value("NPOINTS", "{size}")
}

fn Layout.describe_pairs(edit self) {
  proved require is_usable(@header.lines())
  claim never fails
  claim is_correction_of(@header, old @header) and @is_y_only == old @is_y_only
  claim header_text.has_datatype(@header.lines(), "XY")

  if @has_datatype("XY") { return }

  // The format allows fewer pairs on a line than counts.
  if points_per_line(@header) != 1 { @set("NCOLUMNS", "1") }
  @set("DATATYPE", "XY")
}

// The step or the offset is none if there are too few points for it to matter.
fn Layout.describe_counts(edit self, offset: Number?, step: Number?) {
  proved require is_usable(@header.lines())
  claim never fails
  claim is_correction_of(@header, old @header) and @is_y_only == old @is_y_only
  claim header_text.has_datatype(@header.lines(), "Y")
  claim gives(@header.lines(), "XPERCHAN", step) and gives(@header.lines(), "OFFSET", offset)

  if not @has_datatype("Y") { @set("DATATYPE", "Y") }
  @set_number("XPERCHAN", step, "1")
  @set_number("OFFSET", offset, "0")
}

fn Layout.has_datatype(self, name: Str) -> Bool {
  claim if is_usable(@header.lines()) {
    succeeds and result == header_text.has_datatype(@header.lines(), name)
  }

  @header.get("DATATYPE") is some(value) and value.equals_no_case_ascii(name)
}

// Leaves the line alone if its value is already right, however that's spelled.
fn Layout.set_number(edit self, keyword: Str, wanted: Number?, placeholder: Str) {
  proved require keyword == "XPERCHAN" or keyword == "OFFSET", numeral.is_valid(placeholder)
  proved require is_usable(@header.lines())
  claim never fails
  claim is_correction_of(@header, old @header) and @is_y_only == old @is_y_only
  claim gives(@header.lines(), keyword, wanted)
  claim every other: Text {
    other == keyword or values(@header.lines(), other) == values((old @header).lines(), other)
  }

  current = if @header.get(keyword) is some(value) { number.parse(value) } else { none }
  if wanted is some(right) {
    proof numeral.is_one_word(right.text)
    if not (current is some(found) and found.has_value_of(right)) { @set(keyword, right.text) }
  } else if current is none {
    @set(keyword, placeholder)
  }
}

fn Layout.set(edit self, keyword: Str, value: Str) {
  proved require describes_data(keyword), is_word(value), is_usable(@header.lines())
  proved require keyword != "NCOLUMNS" or value == "1"
  claim never fails
  claim is_correction_of(@header, old @header) and @is_y_only == old @is_y_only
  claim header_text.sets_only((old @header).lines(), @header.lines(), keyword, value)

  proof small_numerals()
  if @header.get(keyword) is some(was) { @changes.push(Change { keyword, was, now: value }) }
  @header.set_value(keyword, value)
}
