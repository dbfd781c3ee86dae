// What "Find a viewing" takes, and how much it lists.
import ./cleaning { cleaned }

pub const longest_search = 80
pub const most_listed = 50

pub type SearchText = Text
  where cleaned(it, :finding).char_count() >= 2 and it.char_count() <= longest_search,
    "Type from 2 to 80 characters."
