// What "Find a viewing" takes, and how much it lists.
import unicode

pub const longest_search = 80
pub const most_listed = 50

pub type SearchText = Text
  where as_read(it).char_count() >= 2 and it.char_count() <= longest_search,
    "Type from 2 to 80 characters."

// The text with no spaces or invisible characters, and with one kind of apostrophe.
pub fn as_read(text: Str) -> Text {
  var rest = ""
  for character in text.chars {
    if character.is_space() or unicode.is_default_ignorable(character) { continue }
    rest.push_char(if character is '’' | '‘' { '\'' } else { character })
  }

  rest
}
