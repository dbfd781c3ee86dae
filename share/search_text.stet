// What "Find a viewing" takes, and how much it lists.

pub const longest_search = 80
pub const most_listed = 50

pub type SearchText = Text
  where without_spaces(it).char_count() >= 2 and it.char_count() <= longest_search,
    "Type from 2 to 80 characters."

pub fn without_spaces(text: Str) -> Text {
  var rest = ""
  for character in text.chars {
    if not character.is_space() { rest.push_char(character) }
  }

  rest
}
