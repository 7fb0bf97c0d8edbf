// Reads a CSV under the header that the user asks for with --header and --set.
import ./header { Header }
import ./header_text { is_usable, without }
import ./layout { Change }
import ./required { Required }
import ./setting { Setting }
import ./sheet { Sheet }
import ./spectrum { Spectrum }
import ./unit_text

// The lines that the header starts from.
pub spec fn source_lines(rows: Sheet, borrowed: Header?) -> [[u8]] {
  if rows.row_keywords.size > 0 { rows.header.lines() } else { borrowed?.lines() else [] }
}

// The keywords whose lines may be corrected, added or set.
pub spec fn open_keywords(rows: Sheet, borrowed: Header?, settings: [Setting]) -> [[u8]] {
  corrected = if rows.row_keywords.size > 0 {
    layout.corrected_keywords()
  } else {
    layout.fitted_keywords(source_lines(rows, borrowed))
  }

  corrected + settings.map(setting => setting.entry.keyword.bytes)
}

// Returns the spectrum, and the header values that had to change.
pub fn spectrum_of(
  take rows: Sheet,
  take borrowed: Header?,
  settings: [Setting],
  required: Required,
) -> (Spectrum, List<Change>) {
  proved require if borrowed is some(header) { is_usable(header.lines()) }

  spec source = source_lines(old rows, old borrowed)
  spec open = open_keywords(old rows, old borrowed, settings)
  claim if succeeds { result.0.points == (old rows).points }
  claim if succeeds {
    without(result.0.header.lines(), open) == without(source, open)
  }

  // Whatever is set or corrected, no name is lost.
  claim if succeeds { header_text.keeps_names(source, result.0.header.lines()) }

  // The checks are of the header as it ends up.
  claim if succeeds {
    required.is_met_by(header_text.keywords(result.0.header.lines()))
      and not unit_text.is_mixed(result.0.header.lines(), (old rows).column_name)
  }

  var changes = List<Change>()
  if not rows.has_header_rows() {
    fitted = layout.fit(borrowed else Header.new(), rows.points, required)
    proof header_text.without_more(
      source,
      fitted.header.lines(),
      layout.fitted_keywords(source),
      open,
    )
    rows.header = fitted.header
    changes = fitted.changes
  }

  prove without(rows.header.lines(), open) == without(source, open)
  for setting in settings {
    invariant without(rows.header.lines(), open) == without(source, open)
    invariant header_text.keeps_names(source, rows.header.lines())

    spec before = rows.header.lines()
    rows.header.merge_and_set_value(setting.entry, required.following(setting.entry.keyword))
    proof header_text.without_more(before, rows.header.lines(), [setting.entry.keyword.bytes], open)
    drop_repeats(edit rows.row_keywords, setting.entry.keyword)
  }

  (rows.into_spectrum(required), changes)
}

// A row that a setting drops can't be out of order.
fn drop_repeats(edit keywords: List<Text>, keyword: Str) {
  first = keywords.find(keyword) else return
  keywords.retain(other => other != keyword)
  keywords.insert(first, keyword)
}
