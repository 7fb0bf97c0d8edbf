// Reads a CSV under the header that the user asks for with --set.
import ./required { Required }
import ./setting { Setting }
import ./sheet { Sheet }
import ./spectrum { Spectrum }

pub fn spectrum_of(take rows: Sheet, settings: [Setting], required: Required) -> Spectrum {
  for setting in settings {
    rows.header.put(setting.entry, required.following(setting.entry.keyword))
    drop_repeats(edit rows.row_keywords, setting.entry.keyword)
  }

  rows.into_spectrum(required)
}

// A row that a setting drops can't be out of order.
fn drop_repeats(edit keywords: List<Text>, keyword: Str) {
  first = keywords.find(keyword) else return
  keywords.retain(other => other != keyword)
  keywords.insert(first, keyword)
}
