// The days and times that tests use. A scene starts on Monday 1 March 2027, just after 09:00.
import time
import server/scenarios { wait }
import ../../share/clock { Minute, minute_of }

pub const monday = time.Date { year: 2027, month: 3, day: 1 }
pub const tuesday = time.Date { year: 2027, month: 3, day: 2 }
pub const wednesday = time.Date { year: 2027, month: 3, day: 3 }
pub const thursday = time.Date { year: 2027, month: 3, day: 4 }

pub fn at(text: Str) -> Minute {
  minute_of(time.TimeOfDay.parse(text) else panic("not a time"))
}

// London's clocks show UTC in that week.
pub fn moment_at(text: Str, date: time.Date) -> Moment { date.start_of_day() + 1m * at(text) }

pub fn wait_until(text: Str, date: time.Date = monday) { wait(moment_at(text, date) - Clock.now()) }
