// Cleans text before it's compared. The comparisons differ on purpose, and `kept_as` shows how.
import unicode

// All of these drop invisible characters, and their callers then ignore case.
pub type Comparison =
  // "Search homes", "Add a home" and the time zones. Stet's own searches then ignore accents too.
  | picking
  // "Find a viewing", in finding.stet.
  | finding
  // Whether a home is already listed, in homes.stet.
  | listing
  // The same, as an earlier release decided it. It's kept for the pairs which that release saved.
  | earlier_listing

// What a character that isn't invisible becomes, or none if it's dropped.
table kept_as(comparison: Comparison, character: Char, is_space: Bool) -> Char? {
  :finding                     | _                  | true => none
  :finding                     | '’' or '‘'         | _    => '\''
  :listing or :earlier_listing | _                  | true => ' '
  :listing or :earlier_listing | ',' or '.'         | _    => ' '
  :listing                     | '\'' or '’' or '‘' | _    => none
  :earlier_listing             | '\'' or '’'        | _    => none
  _                            | _                  | _    => character
}

pub fn cleaned(text: Str, comparison: Comparison) -> Text {
  var rest = ""
  for character in text.chars {
    if unicode.is_default_ignorable(character) { continue }
    rest.push_char(kept_as(comparison, character, character.is_space()) else continue)
  }

  rest
}
