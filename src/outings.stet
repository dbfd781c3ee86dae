// An agent can't be out for two homes at once.
import time
import ../share/listing { Span }
import ./key_day { KeyDay }
import ./state { State }

pub data Outing { agent_id: Text, home_id: Text, span: Span }

// Everyone's outings on that date, to every home but this one.
pub fn elsewhere(db: State, date: time.Date, home_id: Str) -> List<Outing> {
  var outings = List<Outing>()
  for row in db.key_days.all().under(date) {
    ((_, other_id), day) = (row.key(), row.value())
    if other_id == home_id { continue }
    for i, slot in day.slots {
      outings.push(Outing { agent_id: slot.agent_id, home_id: other_id, span: day.outing(i) })
    }
  }

  outings
}

// The first of `others` that this day would keep its agent from.
pub fn first_clash(day: KeyDay, others: [Outing]) -> Outing? {
  for i, slot in day.slots {
    span = day.outing(i)
    for other in others {
      overlaps = span.start < other.span.end and other.span.start < span.end
      if other.agent_id == slot.agent_id and overlaps { return other }
    }
  }

  none
}
