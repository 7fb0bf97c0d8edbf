fn verdict(found: Str) -> Text {
  Required { keywords: ["A", "B", "C"] }.check(found.words().map(word => Text(word))) catch e {
    return e.message()
  }

  "accepted"
}

test verdict {
  "A B C"         => "accepted"
  "X A Y B B C X" => "accepted"
  "A C"           => "required keyword #B is missing"
  "C X"           => "required keywords are missing: #A, #B"
  ""              => "required keywords are missing: #A, #B, #C"
  "B A C"         => "required keywords are out of order: #A must come before #B"
  "A C X B"       => "required keywords are out of order: #B must come before #C"
  "A B C A"       => "required keywords are out of order: #A must come before #C"
}

test "no two standard keywords can be swapped, and none can be left out" {
  standard = Required.standard()
  expect standard.check(standard.keywords) succeeds

  at = each(0..13)
  var found = copy standard.keywords
  found.swap(at, (at + each(1..13)) % 13)
  expect standard.check(found) fails :out_of_order(_, _)

  found = copy standard.keywords
  removed = found.remove(at)
  expect standard.check(found) fails Refusal(refusal) and refusal == :missing_keywords([removed])
}

test "the user's list is read like a header's keywords" {
  expect Required.parse("FORMAT, #title ,##Stage").keywords == ["FORMAT", "TITLE", "#STAGE"]
  expect Required.parse("TIME, time zone ,A B").keywords == ["TIME", "TIME ZONE", "A B"]
  expect Required.parse("checksum type").keywords == ["CHECKSUM TYPE"]
  expect Required.parse("").keywords.is_empty() and Required.nothing().keywords.is_empty()
  expect Required.parse("A,b,#a") fails :repeated
  expect Required.parse("A,checksum") fails :checksum
  expect Required.parse(each("A,,B", "A,", "#", "# A", "BEAMKV-kV", "A:")) fails :not_a_keyword
  expect Required.parse(each("A eV", "A (mm)", "A B -x", "##A-1")) fails :not_a_keyword
}
