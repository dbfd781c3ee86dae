// What's typed in "Find a viewing".

pub type SearchText = Text where it.char_count() <= 80, "Type no more than 80 characters."
