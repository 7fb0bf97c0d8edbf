// Reads a CSV under the header that the user asks for with --header and --set.
import ./header { Header }
import ./layout { Change }
import ./required { Required }
import ./setting { Setting }
import ./sheet { Sheet }
import ./spectrum { Spectrum }

// Returns the spectrum, and the header values that had to change.
pub fn spectrum_of(
  take rows: Sheet,
  take borrowed: Header?,
  settings: [Setting],
  required: Required,
) -> (Spectrum, List<Change>) {
  var changes = List<Change>()
  if not rows.has_header_rows() {
    fitted = layout.fit(borrowed else Header.new(), rows.points, required)
    rows.header = fitted.header
    changes = fitted.changes
  }

  for setting in settings {
    rows.header.put(setting.entry, required.following(setting.entry.keyword))
    drop_repeats(edit rows.row_keywords, setting.entry.keyword)
  }

  (rows.into_spectrum(required), changes)
}

// A row that a setting drops can't be out of order.
fn drop_repeats(edit keywords: List<Text>, keyword: Str) {
  first = keywords.find(keyword) else return
  keywords.retain(other => other != keyword)
  keywords.insert(first, keyword)
}
