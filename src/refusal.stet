// The reasons for which a file is refused, and how each is put to the user.

pub type Refusal =
  | missing_keywords(List<Text>)
  | repeated_keyword(Text)

pub fn Refusal.message(self) -> Text {
  match self {
    :missing_keywords([keyword]) => "required keyword #{keyword} is missing"
    :missing_keywords(keywords) => "required keywords are missing: #{keywords.join(", #")}"
    :repeated_keyword(keyword) => "#{keyword} is given more than once"
  }
}
