// The reasons for which a file is refused, and how each is put to the user.

pub type Refusal =
  | missing_keywords(List<Text>)
  | out_of_order(keyword: Text, found_after: Text)
  | repeated_keyword(Text)

pub fn Refusal.message(self) -> Text {
  match self {
    :missing_keywords([keyword]) => "required keyword #{keyword} is missing"
    :missing_keywords(keywords) => "required keywords are missing: #{keywords.join(", #")}"
    :out_of_order(keyword, found_after) =>
      "required keywords are out of order: #{keyword} must come before #{found_after}"
    :repeated_keyword(keyword) => "#{keyword} is given more than once"
  }
}
