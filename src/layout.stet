// Chooses how a spectrum's data is written, and makes its header say so.
import ./axis
import ./header { Header, is_plain }
import ./header_text { is_carried, is_word }
import ./number { Number }
import ./numeral
import ./spectrum { Spectrum, points_per_line }

// A header value that had to be replaced, which the user is told about.
pub data Change { keyword: Text, was: Text, now: Text }

pub fn Change.message(self) -> Text {
  "changed #{@keyword} from \"{@was}\" to \"{@now}\" to suit the data"
}

pub type Layout {
  pub readonly is_y_only: Bool,
  pub readonly header: Header,
  pub readonly changes: List<Change> = [],
}

spec fn describes_data(keyword: Text) -> Bool {
  keyword == "NCOLUMNS" or keyword == "DATATYPE" or keyword == "XPERCHAN" or keyword == "OFFSET"
}

// The energies decide, whatever the header says, since they may have been edited in the CSV.
pub fn choose(spectrum: Spectrum) -> Layout {
  claim if succeeds {
    result.is_y_only == axis.is_evenly_spaced(spectrum.energies())
  }

  claim if succeeds {
    every at, entry in spectrum.header.entries {
      describes_data(entry.keyword) or result.header.entries.get(at) == entry
    }
  }

  energies = spectrum.energies()
  spacing = axis.spacing(energies)
  var layout = Layout { is_y_only: spacing is not :uneven, header: spectrum.header }
  match spacing {
    :uneven => layout.describe_pairs()
    :even(step) => layout.describe_counts(energies.first(), step)
    :any_step => layout.describe_counts(energies.first(), none)
  }

  layout
}

fn Layout.describe_pairs(edit self) {
  if @has_datatype("XY") { return }

  // The format allows fewer pairs on a line than counts.
  if points_per_line(@header) != 1 { @set("NCOLUMNS", "1") }
  @set("DATATYPE", "XY")
}

// The step or the offset is none if there are too few points for it to matter.
fn Layout.describe_counts(edit self, offset: Number?, step: Number?) {
  if not @has_datatype("Y") { @set("DATATYPE", "Y") }
  @set_number("XPERCHAN", step, "1")
  @set_number("OFFSET", offset, "0")
}

fn Layout.has_datatype(self, name: Str) -> Bool {
  @header.get("DATATYPE") is some(value) and value.equals_no_case_ascii(name)
}

// Leaves the line alone if its value is already right, however that's spelled.
fn Layout.set_number(edit self, keyword: Str, wanted: Number?, placeholder: Str) {
  proved require is_plain(keyword), is_carried(keyword), is_word(placeholder)

  current = if @header.get(keyword) is some(value) { number.parse(value) } else { none }
  if wanted is some(right) {
    proof numeral.is_one_word(right.text)
    if not (current is some(found) and found.has_value_of(right)) { @set(keyword, right.text) }
  } else if current is none {
    @set(keyword, placeholder)
  }
}

fn Layout.set(edit self, keyword: Str, value: Str) {
  proved require is_plain(keyword), is_carried(keyword), is_word(value)

  if @header.get(keyword) is some(was) { @changes.push(Change { keyword, was, now: value }) }
  @header.set(keyword, value)
}
