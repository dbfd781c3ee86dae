// Using a tab, and reading what it shows.
import test_tabs { BrowserTab, css }

pub fn sign_in_by_form(tab: BrowserTab, name: Str, password: Str) {
  tab.type("Email", "{name}@example.com")
  tab.type("Password", password)
  tab.click("Sign in")
}

pub fn starts(tab: BrowserTab, kind: Str) -> Text { tab.texts(css(".starts .{kind}")).join(" ") }

// A table's rows, as in "Ann | 3 Mill Lane". If the screen has others, say what this one is
// `within`.
pub fn table_rows(tab: BrowserTab, within: Str = "body") -> List<Text> {
  cells = tab.texts(css("{within} tbody td"))
  if cells.is_empty() { return [] }
  cells.chunks(tab.count(css("{within} thead th"))).map(row => row.join(" | "))
}
