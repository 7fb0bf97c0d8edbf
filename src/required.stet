// The keywords that a file must have, and their order.
import ./header { is_checksum, keyword_of }
import ./refusal { Refusal }

pub type Required { pub readonly keywords: List<Text> }

// The basic header of the EMSA/MAS standard.
pub fn Required.standard() -> Required {
  Required {
    keywords: [
      "FORMAT", "VERSION", "TITLE", "DATE", "TIME", "OWNER", "NPOINTS", "NCOLUMNS", "XUNITS",
      "YUNITS", "DATATYPE", "XPERCHAN", "OFFSET",
    ],
  }
}

pub fn Required.nothing() -> Required { Required { keywords: [] } }

pub table ListFault | message: LogLine {
  not_a_keyword     | "--required takes keywords, without units, that are separated by commas"
  repeated          | "--required lists a keyword twice"
  checksum          | "--required can't list a checksum, since checksums are left out"
}

// Reads a list such as "FORMAT, #time zone, ##STAGE". A blank list requires nothing.
pub fn Required.parse(list: Str) -> Required {
  var keywords = List<Text>()
  if list.is_blank() { return Required { keywords } }
  for item in list.split(',') {
    keyword = parse_keyword(item) else fail ListFault.not_a_keyword
    if is_checksum(keyword) { fail ListFault.checksum }
    if keywords.has(keyword) { fail ListFault.repeated }
    keywords.push(keyword)
  }

  Required { keywords }
}

// Reads one item of such a list. Returns none if it isn't a keyword, or has a unit.
pub fn parse_keyword(item: Str) -> Text? {
  name = item.trim().trim_prefix("#")
  keyword = keyword_of(name)
  if name.is_empty() or name.has(':') or name.has(',') or keyword.size != name.size { return none }
  keyword
}

// Returns the keywords that a new line with this one has to come before. The standard list decides
// for a keyword that isn't required.
pub fn Required.following(self, keyword: Str) -> List<Text> {
  order = if @keywords.has(keyword) { @keywords } else { Required.standard().keywords }
  at = order.find(keyword) else return []
  copy order[at + 1..]
}

// Other keywords may come anywhere, and a required one may be repeated, as a long TITLE is.
pub spec fn Required.is_met_by(self, found: [[u8]]) -> Bool {
  (every keyword in @keywords { found.has(keyword) }) and @is_in_order(found)
}

pub spec fn Required.is_in_order(self, found: [[u8]]) -> Bool {
  every later in 0..found.size {
    every earlier in 0..later { @allows_order(found[earlier], found[later]) }
  }
}

spec fn Required.allows_order(self, earlier: [u8], later: [u8]) -> Bool {
  if @keywords.find(earlier) is some(first) and @keywords.find(later) is some(second) {
    first <= second
  } else {
    true
  }
}

pub fn Required.check(self, found: [Text]) {
  claim succeeds == @is_met_by(found)

  missing = @keywords.filter(keyword => not found.has(keyword))
  if not missing.is_empty() { fail Refusal.missing_keywords(missing) }
  @check_order(found)
}

// Checks the order of those required keywords that were found.
pub fn Required.check_order(self, found: [Text]) {
  claim succeeds == @is_in_order(found)

  var latest = 0
  for at, keyword in found {
    invariant every earlier in 0..at { (@keywords.find(found[earlier]) else 0) <= latest }
    invariant latest == 0 or any earlier in 0..at { @keywords.find(found[earlier]) == latest }

    rank = @keywords.find(keyword) else continue
    if rank < latest { fail Refusal.out_of_order(keyword, @keywords[latest]) }
    latest = rank
  }
}

// Nothing calls this, but no other claim says that optional lines may go anywhere among the
// required ones. It checks `is_met_by`, which the other claims take on trust.
pub proof fn Required.ignores_others(self, found: [[u8]], at: Int, others: [[u8]]) {
  require 0 <= at <= found.size, @is_met_by(found), every other in others { not found.has(other) }
  claim @is_met_by(found[..at] + others + found[at..])
}
