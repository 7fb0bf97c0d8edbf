// Chooses how a spectrum's data is written, and makes its header say so.
part proofs/layout

import ./axis
import ./header { Header, is_plain }
import ./header_text {
  declares_size, is_carried, is_usable, is_word, keeps_names, numeral_for, values, without,
}
import ./number { Number }
import ./numeral
import ./required { Required }
import ./spectrum { Point, Spectrum, are_on_axis, energies_of, points_per_line }
import ./unit_text

// A header value that had to be replaced, which the user is told about.
pub data Change { keyword: Text, was: Text, now: Text }

pub fn Change.message(self) -> Text {
  "changed #{@keyword} from \"{@was}\" to \"{@now}\" to suit the data"
}

// How some points are to be written, and what had to change in their header for that.
pub data Layout { is_y_only: Bool, header: Header, changes: List<Change> }

pub spec fn Layout.is_for(self, spectrum: Spectrum) -> Bool {
  suits(@header.lines(), spectrum.points, @is_y_only)
    and corrects_only(spectrum.header, @header)
    and is_usable(@header.lines())
    and declares_size(@header.lines(), spectrum.points.size)
}

// The points are counts alone just if they're evenly spaced, and the header says so. Whoever reads
// counts alone with this header gets back every energy.
pub spec fn suits(lines: [[u8]], points: [Point], is_y_only: Bool) -> Bool {
  is_y_only == axis.is_evenly_spaced(energies_of(points))
    and header_text.has_datatype(lines, if is_y_only { "Y" } else { "XY" })
    and if is_y_only { are_on_axis(points, lines) }
}

// The keywords whose lines may be corrected or added whenever a spectrum is written.
pub spec fn corrected_keywords() -> [[u8]] { ["NCOLUMNS", "DATATYPE", "XPERCHAN", "OFFSET"] }

spec fn describes_data(keyword: [u8]) -> Bool { corrected_keywords().has(keyword) }

pub spec fn other_lines(lines: [[u8]]) -> [[u8]] { without(lines, corrected_keywords()) }

// Every line keeps its place, and only one that describes the data may change, or be added if it's
// missing. No unit is changed or added.
pub spec fn corrects_only(before: Header, after: Header) -> Bool {
  after.data_start == before.data_start
    and after.data_end == before.data_end
    and after.entries.size >= before.entries.size
    and (every at, entry in before.entries {
      after.entries[at].keyword == entry.keyword
        and after.entries[at].label == entry.label
        and (describes_data(entry.keyword) or after.entries[at] == entry)
    })
    and every at in before.entries.size..after.entries.size {
      describes_data(after.entries[at].keyword)
        and after.entries[at].has_bare_label()
        and every entry in before.entries { entry.keyword != after.entries[at].keyword }
    }
}

// Makes a spectrum's own header suit its points.
pub fn choose(spectrum: Spectrum) -> Layout {
  claim succeeds and result.is_for(spectrum)

  var draft = Draft { origin: :own, header: spectrum.header }
  is_y_only = draft.describe(spectrum.points)
  Layout { is_y_only, header: draft.header, changes: draft.changes }
}

// The keywords whose lines `fit` may correct or add.
pub spec fn fitted_keywords(lines: [[u8]]) -> [[u8]] {
  corrected_keywords()
    + ["NPOINTS"]
    + (if values(lines, "FORMAT").size == 0 { ["FORMAT"] } else { [] })
    + if values(lines, "VERSION").size == 0 { ["VERSION"] } else { [] }
}

// Every other line is the same, byte for byte and in order, and no name is lost.
pub spec fn fits_only(before: [[u8]], after: [[u8]]) -> Bool {
  without(after, fitted_keywords(before)) == without(before, fitted_keywords(before))
    and keeps_names(before, after)
}

// Makes a borrowed or empty header suit points that it wasn't written for.
pub fn fit(take header: Header, points: [Point], required: Required) -> Layout {
  proved require is_usable(header.lines())

  spec before = (old header).lines()
  claim if succeeds { suits(result.header.lines(), points, result.is_y_only) }
  claim if succeeds { fits_only(before, result.header.lines()) }

  var draft = Draft { origin: :elsewhere(required), header }
  draft.complete(points.size)
  spec completed = draft.header.lines()
  is_y_only = draft.describe(points)
  proof corrections_fit(before, completed, draft.header.lines())
  Layout { is_y_only, header: draft.header, changes: draft.changes }
}

// Whether a header came with its points. If not, the required list says where its new lines go.
type Origin = own | elsewhere(Required)

// A header that's being made to suit some points.
type Draft { origin: Origin, header: Header, changes: List<Change> = [] }
  claim is_usable(@header.lines())

// Counts the points, and fills in the standard lines whose values needn't be made up.
fn Draft.complete(edit self, size: Size) {
  spec before = (old @header).lines()
  claim @origin == old @origin
  claim if succeeds { fits_only(before, @header.lines()) }

  @fill_in("FORMAT", "EMSA/MAS Spectral Data File")
  spec with_format = @header.lines()
  @fill_in("VERSION", "1.0")
  spec with_version = @header.lines()
  if @number_for("NPOINTS")?.to_int() != size { @set("NPOINTS", "{size}") }
  spec counted = @header.lines()
  @fill_in("NCOLUMNS", "1")

  // No name is lost at any of the four steps, so none is lost in all.
  prove keeps_names(before, @header.lines()) by {
    header_text.names_stay_kept(before, with_format, with_version)
    header_text.names_stay_kept(before, with_version, counted)
    header_text.names_stay_kept(before, counted, @header.lines())
  }
}

// Returns whether the points are written as counts alone. The energies decide, whatever the header
// says, since they may have been edited in the CSV.
fn Draft.describe(edit self, points: [Point]) -> Bool {
  claim succeeds and suits(@header.lines(), points, result)
  claim is_correction_of(self, old self)

  energies = energies_of(points)
  spacing = axis.spacing(energies)
  if spacing is :uneven {
    @describe_pairs()

    // Pairs can be read without these, so their own are left alone. Any others are for other data.
    if @origin is :elsewhere(_) { @describe_axis(energies.first(), axis.first_gap(energies)) }
    return false
  }

  step: Number? = if spacing is :even(gap) { gap } else { none }
  if not @has_datatype("Y") { @set("DATATYPE", "Y") }
  @describe_axis(energies.first(), step)
  proof first_energy_and_step_suffice(points, step, @header.lines())
  true
}

fn Draft.describe_pairs(edit self) {
  claim never fails
  claim is_correction_of(self, old self)
  claim header_text.has_datatype(@header.lines(), "XY")

  if @has_datatype("XY") { return }

  // The format allows fewer pairs on a line than counts.
  if points_per_line(@header) != 1 { @set("NCOLUMNS", "1") }
  @set("DATATYPE", "XY")
}

// The step or the offset is none if there are too few points for it to matter.
fn Draft.describe_axis(edit self, offset: Number?, step: Number?) {
  claim never fails
  claim is_correction_of(self, old self)
  claim values(@header.lines(), "DATATYPE") == values((old @header).lines(), "DATATYPE")
  claim gives(@header.lines(), "XPERCHAN", step) and gives(@header.lines(), "OFFSET", offset)

  @set_number("XPERCHAN", step, "1")
  @set_number("OFFSET", offset, "0")
}

fn Draft.has_datatype(self, name: Str) -> Bool {
  claim succeeds and result == header_text.has_datatype(@header.lines(), name)

  @header.get("DATATYPE") is some(value) and value.equals_no_case_ascii(name)
}

// Returns none if the line is missing, or its value isn't a number.
fn Draft.number_for(self, keyword: Str) -> Number? { number.parse(try @header.get(keyword)) }

// Leaves the line alone if its value is already right, however that's spelled.
fn Draft.set_number(edit self, keyword: Str, wanted: Number?, placeholder: Str) {
  proved require keyword == "XPERCHAN" or keyword == "OFFSET", numeral.is_valid(placeholder)
  claim never fails
  claim is_correction_of(self, old self)
  claim gives(@header.lines(), keyword, wanted)
  claim header_text.keeps_other_values((old @header).lines(), @header.lines(), keyword)

  current = @number_for(keyword)
  if wanted is some(right) {
    proof numeral.is_one_word(right.text)
    if not (current is some(found) and found.has_value_of(right)) { @set(keyword, right.text) }
  } else if current is none {
    @set(keyword, placeholder)
  }
}

// Reports a value that it replaces, but not a line that it adds.
fn Draft.set(edit self, keyword: Str, value: Str) {
  proved require describes_data(keyword) or keyword == "NPOINTS", is_word(value)
  proved require keyword != "NCOLUMNS" or value == "1"

  spec before = (old @header).lines()
  claim never fails
  claim if describes_data(keyword) { is_correction_of(self, old self) }
  claim header_text.sets_only(before, @header.lines(), keyword, value)
  claim header_text.changes_only(before, @header.lines(), keyword)
  claim keeps_names(before, @header.lines())

  proof small_numerals()
  if @header.get(keyword) is some(was) { @changes.push(Change { keyword, was, now: value }) }
  @header.set_value(keyword, value, @following(keyword))
}

// Adds a line if it's missing.
fn Draft.fill_in(edit self, keyword: Str, value: Str) {
  proved require is_plain(keyword), is_carried(keyword), header_text.is_one_line(value)
  proved require keyword != "NCOLUMNS" or value == "1"

  spec before = (old @header).lines()
  claim if values(before, keyword).size > 0 { @header == old @header }
  claim header_text.changes_only(before, @header.lines(), keyword)
  claim header_text.keeps_other_values(before, @header.lines(), keyword)
  claim keeps_names(before, @header.lines())

  proof small_numerals()
  @header.insert_if_missing(keyword, value, @following(keyword))
}

// Returns the keywords that a new line has to come before. In the points' own header it goes last.
fn Draft.following(self, keyword: Str) -> List<Text> {
  match @origin {
    :own => []
    :elsewhere(required) => required.following(keyword)
  }
}
