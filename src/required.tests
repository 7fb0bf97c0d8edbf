pub fn of_words(keywords: Str) -> Required {
  Required { keywords: keywords.words().map(word => Text(word)) }
}

fn verdict(found: Str) -> Text {
  of_words("A B C").check(found.words().map(word => Text(word))) catch e { return e.message() }

  "accepted"
}

test verdict {
  "A B C"         => "accepted"
  "X A Y B B C X" => "accepted"
  "A C"           => "required keyword #B is missing"
  "C X"           => "required keywords are missing: #A, #B"
  ""              => "required keywords are missing: #A, #B, #C"
  "B A C"         => "required keywords are out of order: #A must come before #B"
  "A C X B"       => "required keywords are out of order: #B must come before #C"
  "A B C A"       => "required keywords are out of order: #A must come before #C"
}

test "no two standard keywords can be swapped, and none can be left out" {
  standard = Required.standard()
  expect standard.check(standard.keywords) succeeds

  at = each(0..13)
  var found = copy standard.keywords
  found.swap(at, (at + each(1..13)) % 13)
  expect standard.check(found) fails :out_of_order(_, _)

  found = copy standard.keywords
  removed = found.remove(at)
  expect standard.check(found) fails Refusal(refusal) and refusal == :missing_keywords([removed])
}
