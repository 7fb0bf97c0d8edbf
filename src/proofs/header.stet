part of header

proof fn label_decides_keyword(line: [u8], rest: [u8]) {
  require header_text.is_valid(line), is_one_line(rest)
  claim is_split_line(header_text.keyword(line), header_text.label(line), rest)
}

proof fn label_spells_keyword(label: [u8]) {
  spec name = label.strip_prefix("#") else ""

  require header_text.keyword_of(name).size > 0

  claim header_text.spells(label, header_text.keyword_of(name))

  upper = name.map(byte => byte.upper_ascii())
  whole = upper.trim_end_chars(header_text.spaces)
  start = header_text.unit_start(whole)
  size = header_text.keyword_of(name).size

  // After the keyword comes no unit, or a dash, or a known unit.
  if size == whole.size {
    trimmed_to(upper[size..], 0, 0)
  } else if whole[start] == '-' {
    trimmed_to(upper[size..], start - size, whole.size - size)
  } else {
    trimmed_to(upper[size..], start + 1 - size, whole.size - size)
  }
}

proof fn trimmed_to(text: [u8], start: Int, end: Int) {
  require 0 <= start <= end <= text.size
  require every at, byte in text { start <= at < end or header_text.spaces.has(byte) }
  require start == end
    or not header_text.spaces.has(text[start]) and not header_text.spaces.has(text[end - 1])
  claim text.trim() == text[start..end]
}

proof fn padded_keyword_splits(keyword: [u8], padding: Int, rest: [u8]) {
  require is_plain(keyword), is_one_line(rest)
  claim is_split_line(keyword, "#" + keyword + repeated_byte(' ', padding), rest)

  name = keyword + repeated_byte(' ', padding)
  line = "#" + name + ":" + rest
  prove header_text.label(line) == "#" + name
}

proof fn values_of_entries(entries: [Entry], keyword: [u8]) {
  spec found = values(entries.map(entry => entry.bytes()), keyword)
  claim found.size == entries.count(entry => entry.keyword == keyword)
  claim if entries.find_where(entry => entry.keyword == keyword) is some(at) {
    found.size > 0 and found[0] == entries[at].rest.trim()
  } else {
    found.size == 0
  }
}

proof fn word_is_trimmed(word: [u8]) {
  require is_word(word)
  claim (" " + word).trim() == word
}

proof fn replacing_a_line(lines: [[u8]], at: Int, line: [u8], name: [u8]) {
  require 0 <= at < lines.size, header_text.keyword(line) == header_text.keyword(lines[at])

  spec after = values(lines.with_item_at(at, line), name)
  claim if header_text.keyword(line) != name { after == values(lines, name) }
  claim if header_text.keyword(line) == name and values(lines, name).size <= 1 {
    after == [header_text.rest(line).trim()]
  }

  prove lines == lines[..at] + [lines[at]] + lines[at + 1..]
  prove lines.with_item_at(at, line) == lines[..at] + [line] + lines[at + 1..]
}

proof fn replacing_an_entry(entries: [Entry], at: Int, entry: Entry, value: [u8]) {
  require 0 <= at < entries.size, entries[at].keyword == entry.keyword
  require is_word(value), entry.rest == " " + value

  spec before = entries.map(each => each.bytes())
  spec after = entries.with_item_at(at, entry).map(each => each.bytes())
  claim header_text.sets_only(before, after, entry.keyword, value)
  claim changes_only(before, after, entry.keyword)

  word_is_trimmed(value)
  prove before == before[..at] + [before[at]] + before[at + 1..]
  prove after == before[..at] + [entry.bytes()] + before[at + 1..]
  prove header_text.keyword(entry.bytes()) == entry.keyword
  prove every other: Text {
    other == entry.keyword or values(after, other) == values(before, other)
  } by {
    replacing_a_line(before, at, entry.bytes(), other)
  }
}

proof fn inserting_a_line(lines: [[u8]], at: Int, line: [u8], name: [u8]) {
  require 0 <= at <= lines.size

  spec after = values(lines[..at] + [line] + lines[at..], name)
  claim if header_text.keyword(line) != name { after == values(lines, name) }
  claim if header_text.keyword(line) == name and values(lines, name).size == 0 {
    after == [header_text.rest(line).trim()]
  }

  prove lines == lines[..at] + lines[at..]
}

proof fn inserting_an_entry(entries: [Entry], at: Int, entry: Entry) {
  require 0 <= at <= entries.size, every each in entries { each.keyword != entry.keyword }

  spec before = entries.map(each => each.bytes())
  spec after = (entries[..at] + [entry] + entries[at..]).map(each => each.bytes())
  claim header_text.sets_only(before, after, entry.keyword, entry.rest.trim())
  claim changes_only(before, after, entry.keyword)
  claim keeps_names(before, after)

  values_of_entries(entries, entry.keyword)
  prove before == before[..at] + before[at..]
  prove after == before[..at] + [entry.bytes()] + before[at..]
  prove header_text.keyword(entry.bytes()) == entry.keyword
  prove every other: Text {
    other == entry.keyword or values(after, other) == values(before, other)
  } by {
    inserting_a_line(before, at, entry.bytes(), other)
  }
}

proof fn dropping_entries(entries: [Entry], keyword: [u8]) {
  spec kept = entries.filter(each => each.keyword != keyword)
  claim changes_only(entries.map(each => each.bytes()), kept.map(each => each.bytes()), keyword)

  if entries.size > 0 {
    last = entries[entries.size - 1]
    dropping_entries(entries[..entries.size - 1], keyword)
    prove entries == entries[..entries.size - 1] + [last]
    prove header_text.keyword(last.bytes()) == last.keyword
  }
}

proof fn earlier_entries_stay(entries: [Entry], at: Int, keyword: [u8]) {
  require 0 <= at <= entries.size, every each in entries[..at] { each.keyword != keyword }
  claim at <= entries.filter(each => each.keyword != keyword).size
}

// Every entry that has this one's keyword has its name too.
spec fn share_name(entries: [Entry], first: Entry) -> Bool {
  every other in entries {
    other.keyword != first.keyword or header_text.is_named_alike(first.bytes(), other.bytes())
  }
}

proof fn first_decides_names(header: Header, at: Int) {
  require 0 <= at < header.entries.size

  spec first = header.entries[at]
  claim header_text.has_one_name(header.lines(), first.keyword) == share_name(header.entries, first)
}

proof fn merging_entries(entries: [Entry], at: Int, first: Entry) {
  spec kept = entries.filter(each => each.keyword != first.keyword)

  require 0 <= at <= kept.size, share_name(entries, first)

  spec after = (kept[..at] + [first] + kept[at..]).map(each => each.bytes())
  claim keeps_names(entries.map(each => each.bytes()), after)

  prove after.has(first.bytes())
  prove every each in kept { after.has(each.bytes()) }
  prove every each in entries { each.keyword == first.keyword or kept.has(each) }
}

proof fn labels_keep_names(before: Header, after: Header) {
  require after.entries.size >= before.entries.size
  require every at, entry in before.entries { after.entries[at].label == entry.label }
  claim keeps_names(before.lines(), after.lines())
}

pub proof fn Header.is_all_carried(self) { claim header_text.carried(@lines()) == @lines() }

pub proof fn Header.lines_have_keywords(self) {
  claim every at, entry in @entries { header_text.keyword(@lines()[at]) == entry.keyword }
}
