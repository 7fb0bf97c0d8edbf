// Reads a CSV under the header that the user asks for with --header and --set.
import ./header { Header }
import ./header_text { is_usable, keeps_names, without }
import ./layout { Layout }
import ./required { Required }
import ./setting { Setting }
import ./sheet { Sheet }
import ./spectrum { Spectrum }
import ./unit_text

// The lines that the header starts from.
pub spec fn source_lines(rows: Sheet, borrowed: Header?) -> [[u8]] {
  if rows.row_keywords.size > 0 { rows.header.lines() } else { borrowed?.lines() else [] }
}

// The keywords whose lines may be corrected, added or set.
pub spec fn open_keywords(rows: Sheet, borrowed: Header?, settings: [Setting]) -> [[u8]] {
  corrected = if rows.row_keywords.size > 0 {
    layout.corrected_keywords()
  } else {
    layout.fitted_keywords(source_lines(rows, borrowed))
  }

  corrected + set_keywords(settings)
}

spec fn set_keywords(settings: [Setting]) -> [[u8]] {
  settings.map(setting => setting.entry.keyword.bytes)
}

// Returns the spectrum, and how it's to be written.
pub fn spectrum_of(
  take rows: Sheet,
  take borrowed: Header?,
  settings: [Setting],
  required: Required,
) -> (Spectrum, Layout) {
  proved require if borrowed is some(header) { is_usable(header.lines()) }

  spec source = source_lines(old rows, old borrowed)
  spec open = open_keywords(old rows, old borrowed, settings)
  claim if succeeds {
    result.0.points == (old rows).points and result.1.is_for(result.0)
  }

  claim if succeeds {
    without(result.0.header.lines(), open) == without(source, open)
  }

  // Whatever is set or corrected, no name is lost.
  claim if succeeds { keeps_names(source, result.0.header.lines()) }

  // The checks are of the header as it ends up.
  claim if succeeds {
    required.is_met_by(header_text.keywords(result.0.header.lines()))
      and not unit_text.is_mixed(result.0.header.lines(), (old rows).column_name)
  }

  if rows.has_header_rows() {
    own = with_settings(rows, settings, required)
    proof header_text.without_more(source, own.header.lines(), set_keywords(settings), open)
    chosen = layout.choose(own)
    return (own, chosen)
  }

  fitted = layout.fit(borrowed else Header.new(), rows.points, required)
  Layout { is_y_only, header, changes } = take fitted
  spec unset = header.lines()
  rows.header = header
  amended = with_settings(rows, settings, required)
  proof header_text.without_more(source, unset, layout.fitted_keywords(source), open)
  proof header_text.without_more(unset, amended.header.lines(), set_keywords(settings), open)
  proof header_text.names_stay_kept(source, unset, amended.header.lines())

  // No setting touches a line that describes the points, so the header still suits them.
  proof layout.other_keywords_keep_suiting(unset, amended, is_y_only, set_keywords(settings))
  chosen = Layout { is_y_only, header: amended.header, changes }
  (amended, chosen)
}

// Applies the settings, and then checks the header.
fn with_settings(take rows: Sheet, settings: [Setting], required: Required) -> Spectrum {
  spec source = (old rows).header.lines()
  spec set = set_keywords(settings)
  claim if succeeds {
    result.points == (old rows).points
      and without(result.header.lines(), set) == without(source, set)
      and keeps_names(source, result.header.lines())
      and required.is_met_by(header_text.keywords(result.header.lines()))
      and not unit_text.is_mixed(result.header.lines(), (old rows).column_name)
  }

  for setting in settings {
    invariant without(rows.header.lines(), set) == without(source, set)

    rows.header.merge_and_set_value(setting.entry, required.following(setting.entry.keyword))
    drop_repeats(edit rows.row_keywords, setting.entry.keyword)
  }

  rows.into_spectrum(required)
}

// A row that a setting drops can't be out of order.
fn drop_repeats(edit keywords: List<Text>, keyword: Str) {
  first = keywords.find(keyword) else return
  keywords.retain(other => other != keyword)
  keywords.insert(first, keyword)
}
