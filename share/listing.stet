// What the manager says about a home. A form shows the message that follows each `where`.
import time
import ./clock { Minute, minute_of }

pub type Address = Text
  where not it.is_blank() and it.char_count() <= 80, "Enter an address of up to 80 characters."

pub type Caption = Text where it.char_count() <= 60, "Keep this to 60 characters."
pub type Note = Text where it.char_count() <= 500, "Keep this to 500 characters."
pub type Price = Int where 1 <= it <= 999_999_999, "Enter a price in whole pounds."
pub type Travel = Int where 1 <= it <= 120, "Enter 1 to 120 minutes."
pub type Wait = Int where 0 <= it <= 15, "Enter 0 to 15 minutes."

// With these hours and two hours' travel at most, a key is never out at midnight. So each day can
// be planned by itself.
pub type OpeningTime = time.TimeOfDay
  where 6 * 60 <= minute_of(it) <= 22 * 60, "Enter a time from 06:00 to 22:00."

pub data Hours { opens: OpeningTime, closes: OpeningTime }
  where minute_of(opens) < minute_of(closes), "Viewing hours have to end after they begin."

// Monday comes first, and a day with no viewings is none.
pub type Week = List<Hours?> where it.size == 7, "Give the hours for each day of the week."

pub data Listing {
  address: Address,
  area: Caption,
  summary: Caption,
  price: Price?,
  notes: Note,
  travel: Travel,
  longest_wait: Wait = 15,
  week: Week,
}

pub data Span { start: Minute, end: Minute }

pub fn Hours.span(self) -> Span { Span { start: minute_of(@opens), end: minute_of(@closes) } }

pub fn Listing.hours_on(self, date: time.Date) -> Span? {
  @week[date.weekday() - 1].map(hours => hours.span())
}

pub fn Listing.is_open_for(self, date: time.Date, start: Int, end: Int) -> Bool {
  @hours_on(date) is some(hours) and hours.start <= start and end <= hours.end
}
