// The keywords that a file must have, and their order.
import ./refusal { Refusal }

pub type Required { pub readonly keywords: List<Text> }

// The basic header of the EMSA/MAS standard.
pub fn Required.standard() -> Required {
  Required {
    keywords: [
      "FORMAT", "VERSION", "TITLE", "DATE", "TIME", "OWNER", "NPOINTS", "NCOLUMNS", "XUNITS",
      "YUNITS", "DATATYPE", "XPERCHAN", "OFFSET",
    ],
  }
}

// Other keywords may come anywhere, and a required one may be repeated, as a long TITLE is.
pub fn Required.check(self, found: [Text]) {
  missing = @keywords.filter(keyword => not found.has(keyword))
  if not missing.is_empty() { fail Refusal.missing_keywords(missing) }

  var latest = 0
  for keyword in found {
    rank = @keywords.find(keyword) else continue
    if rank < latest { fail Refusal.out_of_order(keyword, @keywords[latest]) }
    latest = rank
  }
}
