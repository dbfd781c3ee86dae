// An agent can't be out for two homes at once, unless those are on the same round.
import time
import ../share/listing { Span }
import ./key_day { KeyDay, Slot }
import ./state { DayKey, State }

pub data Outing { agent_id: Text, home_id: Text, span: Span, round_id: Text? }

// Everyone's outings on that date, to every home but this one.
pub fn elsewhere(db: State, date: time.Date, home_id: Str) -> List<Outing> {
  claim are_all_listed(result, db, (date, home_id))

  rows = db.key_days.all().under(date).to_list()
  prove every key: DayKey {
    if key.0 == date and db.key_days.row(key) is some(day) { rows.has((key, day)) }
  }

  var outings = List<Outing>()
  for done, (key, day) in rows {
    invariant every row in rows[..done] {
      row.0.1 == home_id or has_outings(outings, row.1, row.0.1)
    }

    if key.1 == home_id { continue }
    outings.append(List.filled_by(day.slots.size, i => outing_at(day, i, key.1)))
  }

  outings
}

spec fn has_outings(outings: [Outing], day: KeyDay, home_id: Str) -> Bool {
  every i in 0..day.slots.size { outings.has(outing_at(day, i, home_id)) }
}

// The first of `others` that this day would keep its agent from.
pub fn first_clash(day: KeyDay, others: [Outing]) -> Outing? {
  claim (result is none) == has_no_clash(day, others)

  for i, slot in day.slots {
    span = day.outing(i)
    for other in others {
      overlaps = span.start < other.span.end and other.span.start < span.end
      if other.agent_id == slot.agent_id and overlaps and not is_on_round(slot, other.round_id) {
        return other
      }
    }
  }

  none
}

fn outing_at(day: KeyDay, i: Size, home_id: Str) -> Outing {
  require i < day.slots.size

  slot = day.slots[i]
  Outing { agent_id: slot.agent_id, home_id, span: day.outing(i), round_id: slot.round?.id }
}

fn is_on_round(slot: Slot, round_id: Text?) -> Bool {
  slot.round is some(round) and round_id == round.id
}

spec fn are_apart(one: Span, other: Span) -> Bool {
  one.end <= other.start or other.end <= one.start
}

pub spec fn are_all_listed(outings: [Outing], db: State, key: DayKey) -> Bool {
  every other: DayKey {
    if other.0 == key.0 and other.1 != key.1 and db.key_days.row(other) is some(day) {
      has_outings(outings, day, other.1)
    }
  }
}

pub spec fn has_no_clash(day: KeyDay, others: [Outing]) -> Bool {
  every i in 0..day.slots.size {
    every other in others {
      other.agent_id != day.slots[i].agent_id
        or are_apart(day.outing(i), other.span)
        or is_on_round(day.slots[i], other.round_id)
    }
  }
}

// ## The rule, for the whole diary

pub spec fn are_agents_free(db: State) -> Bool {
  every key: DayKey {
    if db.key_days.row(key) is some(day) { is_free(db, key, day) }
  }
}

// Whether this day's agents are wanted at no other home while they're out for it.
pub spec fn is_free(db: State, key: DayKey, day: KeyDay) -> Bool {
  every other: DayKey {
    if other.0 == key.0 and other.1 != key.1 and db.key_days.row(other) is some(there) {
      are_days_apart(day, there)
    }
  }
}

spec fn are_days_apart(one: KeyDay, other: KeyDay) -> Bool {
  every i in 0..one.slots.size {
    every j in 0..other.slots.size {
      one.slots[i].agent_id != other.slots[j].agent_id
        or are_apart(one.outing(i), other.outing(j))
        or is_on_round(one.slots[i], other.slots[j].round?.id)
    }
  }
}

pub proof fn new_diary_has_no_clash() { claim are_agents_free(State {}) }

// A day may be saved if it was tested against the other homes, or asks no more of anyone.
pub spec fn is_cleared(db: State, key: DayKey, day: KeyDay) -> Bool {
  is_free(db, key, day) or (db.key_days.row(key) is some(was) and key_day.asks_no_more(was, day))
}

pub proof fn saving_keeps_agents_free(before: State, after: State, key: DayKey, day: KeyDay) {
  require is_cleared(before, key, day), after.key_days.differs_only_at(before.key_days, key)
  require after.key_days.row(key) is none or after.key_days.row(key) == day
  claim if are_agents_free(before) { are_agents_free(after) }

  prove if are_agents_free(before) { is_free(before, key, day) }
}
