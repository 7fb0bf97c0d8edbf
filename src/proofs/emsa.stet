part of emsa

spec fn texts(numbers: [Number]) -> [[u8]] { numbers.map(each => each.text.bytes) }

spec fn kept_of(line: [u8]) -> [[u8]] {
  bare = emsa_text.unindented(line)
  if not header_text.is_blank(line) and header_text.is_carried(header_text.keyword(bare)) {
    [bare]
  } else {
    []
  }
}

proof fn keeping_one_more(lines: [[u8]], at: Int) {
  require 0 <= at < lines.size
  claim emsa_text.kept(lines[..at + 1]) == emsa_text.kept(lines[..at]) + kept_of(lines[at])
}
