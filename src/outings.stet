// An agent can't be out for two homes at once.
import time
import ../share/listing { Span }
import ./key_day { KeyDay }
import ./state { DayKey, State }

pub data Outing { agent_id: Text, home_id: Text, span: Span }

// Everyone's outings on that date, to every home but this one.
pub fn elsewhere(db: State, date: time.Date, home_id: Str) -> List<Outing> {
  claim every key: DayKey {
    if key.0 == date and key.1 != home_id and db.key_days.row(key) is some(day) {
      has_outings(result, day, key.1)
    }
  }

  rows = db.key_days.all().under(date).to_list()
  prove every key: DayKey {
    if key.0 == date and db.key_days.row(key) is some(day) { rows.has((key, day)) }
  }

  var outings = List<Outing>()
  for done, (key, day) in rows {
    invariant every row in rows[..done] {
      row.0.1 == home_id or has_outings(outings, row.1, row.0.1)
    }

    if key.1 == home_id { continue }
    outings.append(List.filled_by(day.slots.size, i => outing_at(day, i, key.1)))
  }

  outings
}

spec fn has_outings(outings: [Outing], day: KeyDay, home_id: Str) -> Bool {
  every i in 0..day.slots.size { outings.has(outing_at(day, i, home_id)) }
}

// The first of `others` that this day would keep its agent from.
pub fn first_clash(day: KeyDay, others: [Outing]) -> Outing? {
  claim (result is none) == (every i in 0..day.slots.size {
    every other in others {
      other.agent_id != day.slots[i].agent_id or are_apart(day.outing(i), other.span)
    }
  })

  for i, slot in day.slots {
    span = day.outing(i)
    for other in others {
      overlaps = span.start < other.span.end and other.span.start < span.end
      if other.agent_id == slot.agent_id and overlaps { return other }
    }
  }

  none
}

fn outing_at(day: KeyDay, i: Size, home_id: Str) -> Outing {
  require i < day.slots.size

  Outing { agent_id: day.slots[i].agent_id, home_id, span: day.outing(i) }
}

spec fn are_apart(one: Span, other: Span) -> Bool {
  one.end <= other.start or other.end <= one.start
}
