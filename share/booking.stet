// What an agent says when they reserve a viewing.
import time
import ./clock
import ./clock { Minute }
import ./listing { Caption, Note, Travel }

pub const start_step = 5
pub const days_ahead = 90
pub const shortest_viewing = 20

pub type Start = Minute where it % start_step == 0, "A viewing starts on a five-minute mark."

pub type Length = Int
  where shortest_viewing <= it <= 120, "A viewing lasts from 20 minutes to 2 hours."

pub data Appointment { date: time.Date, start: Start, length: Length }

pub fn Appointment.end(self) -> Int { Int(@start) + @length }
pub fn Appointment.span_text(self) -> Text { clock.span_text(@start, @end()) }

pub const most_stops = 6

pub type Drive = Int where 5 <= it <= 60, "A drive takes 5 to 60 minutes."

// No drive is a short cut to a home from the office. These are the two homes' travel times.
pub fn shortest_drive(one: Travel, other: Travel) -> Int { max(5, (Int(one) - other).abs()) }

// A stop is one home on a round, and this is what its agent asks for. The server makes it a
// PlannedStop to place it in the round, a TimedStop to work out the drives, and a ShownStop for the
// page.
pub data Stop { home_id: Text, length: Length }

// A round's homes in order, and the drives between them.
pub data RoundPlan { stops: List<Stop>, drives: List<Drive> }
  where drives.size + 1 == stops.size, "Give a drive between each home and the next."

pub type BuyerName = Text
  where not it.is_blank() and it.char_count() <= 80, "Enter a name of up to 80 characters."

pub data Buyer { name: BuyerName, contact: Caption, notes: Note }
