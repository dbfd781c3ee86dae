// Dates and times as the office's wall clock shows them. The server's refusals and the page both
// write them in this way.
import time
import zone

// A time of day, in minutes since midnight.
pub type Minute = Int where 0 <= it <= 1440

pub fn minute_of(of_day: time.TimeOfDay) -> Minute { of_day.hour * 60 + of_day.minute }

// As in "09:30".
pub fn time_text(minute: Int) -> Text { "{(minute / 60).zero_pad(2)}:{(minute % 60).zero_pad(2)}" }

// As in "09:30–10:00".
pub fn span_text(start: Int, end: Int) -> Text { "{time_text(start)}–{time_text(end)}" }

// As in "Mon 1 Mar".
pub fn date_text(date: time.Date) -> Text { zone.format("%a %-d %b", date.start_of_day()) }

pub const weekday_names: [Str; 7] = [
  "Monday", "Tuesday", "Wednesday", "Thursday", "Friday", "Saturday", "Sunday",
]

expect span_text(545, 1320) == "09:05–22:00"
expect date_text(time.Date { year: 2027, month: 3, day: 1 }) == "Mon 1 Mar"
