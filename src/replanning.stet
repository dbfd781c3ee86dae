// Changes to a key's day. Each one but `release` and `shorten` proposes a list of slots, and
// `replan` decides whether the key can follow it. `now` is as for `KeyDay.is_under_way`.
import ../share/clock { Minute }
import ../share/instructions { Round }
import ./key_day { KeyDay, Slot, Terms }

pub type Conflict =
  | too_late  // Someone would have to be under way already, or is and can't be called back.
  | overlap(earlier: Slot, later: Slot)
  | stranded(earlier: Slot, later: Slot)  // too far apart for the door, too close for the office
  | not_back(earlier: Slot, later: Slot)  // One is on a round, and there's no time for the office.

// Nothing that has happened is redrawn, and nobody is given something to do in the past.
pub spec fn has_same_past(day: KeyDay, changed: KeyDay, now: Int) -> Bool {
  is_past_kept(day, changed, now) and is_past_kept(changed, day, now)
}

// Each handover in `day` whose time has come is the same in `other`.
spec fn is_past_kept(day: KeyDay, other: KeyDay, now: Int) -> Bool {
  every i in 0..day.slots.size {
    has_same_agent = i < other.slots.size and other.slots[i].agent_id == day.slots[i].agent_id
    (day.collect(i).at > now or (has_same_agent and other.collect(i) == day.collect(i)))
      and (day.give(i).at > now or (has_same_agent and other.give(i) == day.give(i)))
  }
}

fn replan(day: KeyDay, terms: Terms, proposed: [Slot], now: Int) -> KeyDay fails Conflict {
  require proposed.all(slot => terms.has_time_to_carry(slot))
  claim if succeeds { result.terms == terms and has_same_past(day, result, now) }
  claim if fails Conflict.too_late {
    (any slot in day.slots { day.terms.leaves(slot) <= now })
      or (any slot in proposed { terms.leaves(slot) <= now })
  }

  // No viewing is lost, added or altered on the way.
  claim if succeeds {
    every slot in proposed { slot.purpose is :key_duty or result.slots.has(slot) }
  }

  claim if succeeds {
    every slot in result.slots { proposed.has(slot) }
  }

  slots =
    without_spare_duties(terms, proposed.sorted_by(slot => slot.start), settled_until(day, now))
  if terms.first_unreachable(slots) is some(i) {
    (earlier, later) = (slots[i - 1], slots[i])
    if earlier.round is not none or later.round is not none {
      fail Conflict.not_back(earlier, later)
    }

    if later.start < earlier.end { fail Conflict.overlap(earlier, later) }
    fail Conflict.stranded(earlier, later)
  }

  planned = KeyDay { terms, slots }
  for i in 0..max(day.slots.size, planned.slots.size) {
    if not keeps_course(day, planned, i, now) { fail Conflict.too_late }
  }

  planned
}

// Whether the slot at `i` is either still to come in both days, or the same in both.
fn keeps_course(day: KeyDay, planned: KeyDay, i: Size, now: Int) -> Bool {
  if not day.is_under_way(i, now) { return not planned.is_under_way(i, now) }
  planned.is_under_way(i, now)
    and day.terms == planned.terms
    and day.slots[i] == planned.slots[i]
    and day.collect(i) == planned.collect(i)
}

// The end of the last slot that's under way or over.
fn settled_until(day: KeyDay, now: Int) -> Int {
  var until = 0
  for i, slot in day.slots {
    if day.is_under_way(i, now) { until = slot.end }
  }

  until
}

fn is_fixed(slot: Slot, settled: Int) -> Bool { slot.purpose is :viewing or slot.start < settled }

// A key duty stays only while the key can't get from the slot before it to the slot after it.
// Duties that are next to each other go together, since one of them alone may not be spare.
fn without_spare_duties(terms: Terms, slots: [Slot], settled: Int) -> List<Slot> {
  slots.filter(slot => is_fixed(slot, settled) or is_needed(terms, slots, slot, settled))
}

fn is_needed(terms: Terms, slots: [Slot], duty: Slot, settled: Int) -> Bool {
  earlier = slots.last_where(slot => is_fixed(slot, settled) and slot.start < duty.start)
  later = slots.first_where(slot => is_fixed(slot, settled) and slot.start > duty.start)
  earlier is some(giver) and later is some(taker) and terms.route(giver, taker) is none
}

// Adds a viewing, or moves the one that has its id. It takes the place of any key duty that it
// overlaps and that isn't under way.
pub fn reserve(day: KeyDay, viewing: Slot, now: Int) -> KeyDay fails Conflict {
  require viewing.purpose is :viewing and day.terms.has_time_to_carry(viewing)
  claim if succeeds {
    result.terms == day.terms and has_same_past(day, result, now)
  }

  claim if succeeds {
    result.slots.has(viewing) and keeps_other_viewings(day, result, viewing.id)
  }

  // Nothing else is added, and a viewing that has moved isn't left at its old time too.
  claim if succeeds {
    every slot in result.slots {
      slot == viewing or (slot.id != viewing.id and day.slots.has(slot))
    }
  }

  settled = settled_until(day, now)
  var slots = day.slots.filter(
    slot => slot.id != viewing.id
      and (is_fixed(slot, settled) or slot.end <= viewing.start or viewing.end <= slot.start)
  )
  slots.push(viewing)
  replan(day, day.terms, slots, now)
}

// Takes a viewing out, as when it moves to another day.
pub fn remove(day: KeyDay, id: Str, now: Int) -> KeyDay fails Conflict {
  claim if succeeds {
    result.terms == day.terms and has_same_past(day, result, now)
  }

  claim if succeeds { keeps_other_viewings(day, result, id) }

  // The viewing is gone, and nothing is added.
  claim if succeeds {
    every slot in result.slots { slot.id != id and day.slots.has(slot) }
  }

  claim if succeeds { key_day.asks_no_more(day, result) } by {
    key_day.fewer_slots_ask_no_more(day, result)
  }

  replan(day, day.terms, day.slots.filter(slot => slot.id != id), now)
}

// Cancels a viewing, which leaves a key duty if the key can't do without its agent.
pub fn cancel(day: KeyDay, i: Size, now: Int) -> KeyDay fails nothing {
  require i < day.slots.size
  claim never panics
  claim result.terms == day.terms and has_same_past(day, result, now)
  claim keeps_other_viewings(day, result, day.slots[i].id)

  // All that may be left of it is a key duty for the same agent, at the same times.
  claim every slot in result.slots {
    slot == Slot { ..day.slots[i], purpose: :key_duty } or is_another(slot, day, i)
  }

  // Nobody is kept out for longer, so a cancellation can't make anyone late for another home.
  claim key_day.asks_no_more(day, result) by { key_day.fewer_slots_ask_no_more(day, result) }

  var slots = day.slots
  slots[i].purpose = :key_duty
  with_duty = KeyDay { terms: day.terms, slots }
  replan(with_duty, day.terms, with_duty.slots, now) catch _ { with_duty }
}

// Gives a slot what's left of its round, which hasn't left yet. With none, it's an ordinary
// viewing.
pub fn shorten(day: KeyDay, i: Size, round: Round?, now: Int) -> KeyDay fails nothing {
  require i < day.slots.size and day.slots[i].round is some(was) and now < was.leaves
  require is_shorter(day.terms, day.slots[i], round)
  claim never panics
  claim result.terms == day.terms and has_same_past(day, result, now)
  claim result.slots.size == day.slots.size and result.slots[i] == Slot { ..day.slots[i], round }
  claim every j in 0..day.slots.size { j == i or result.duty(j) == day.duty(j) }

  // Neither the key nor anyone's trip is out for longer.
  claim day.collect(i).at <= result.collect(i).at and result.give(i).at <= day.give(i).at
  claim every j in 0..day.slots.size {
    day.outing(j).start <= result.outing(j).start and result.outing(j).end <= day.outing(j).end
  }

  var slots = day.slots
  slots[i].round = round
  KeyDay { terms: day.terms, slots }
}

pub fn is_shorter(terms: Terms, slot: Slot, round: Round?) -> Bool {
  changed = Slot { ..slot, round }
  terms.has_time_to_carry(changed)
    and terms.leaves(slot) <= terms.leaves(changed)
    and terms.back(changed) <= terms.back(slot)
}

// This agent would have had to collect the key from the office at that minute, which has come.
pub data MissedCollection { agent_id: Text, at: Minute }

// Takes out a key duty that began at the office, because the key is there. Nobody then needs the
// key duties that directly follow it, and the next viewing's agent collects the key.
pub fn release(day: KeyDay, i: Size, now: Int) -> KeyDay fails MissedCollection {
  require i < day.slots.size and day.slots[i].purpose is :key_duty
  require day.collect(i).agent_id is none and now < day.give(i).at
  claim never panics
  claim fails == any j in i..day.slots.size {
    day.slots[j].purpose is :viewing and day.terms.leaves(day.slots[j]) <= now
  }

  claim if succeeds {
    result.terms == day.terms and is_past_kept_before(day, result, i, now)
  }

  claim if succeeds { has_same_viewings(day, result) }
  claim if succeeds {
    every slot in result.slots { is_another(slot, day, i) }
  }

  claim if succeeds { key_day.asks_no_more(day, result) } by {
    key_day.fewer_slots_ask_no_more(day, result)
  }

  var next = i + 1
  while next < day.slots.size and day.slots[next].purpose is :key_duty {
    invariant i < next <= day.slots.size
      and (every j in i..next { day.slots[j].purpose is :key_duty })

    next += 1
  }

  if day.slots.get(next) is some(taker) and day.terms.leaves(taker) <= now {
    fail MissedCollection { agent_id: taker.agent_id, at: day.terms.leaves(taker) }
  }

  prove every j in next + 1..day.slots.size { day.slots[next].end <= day.slots[j].start } by {
    key_day.slots_are_in_order(day, next, j)
  }

  prove every j in i + 1..day.slots.size { day.give(i).at <= day.collect(j).at } by {
    key_day.one_holder_at_a_time(day, i, j)
  }

  // The key had time for the office before this duty, so it has with the duty gone.
  prove if 0 < i and next < day.slots.size {
    day.terms.route(day.slots[i - 1], day.slots[next]) == :office
  } by {
    key_day.slots_are_in_order(day, i, next)
  }

  KeyDay { terms: day.terms, slots: day.slots[..i] + day.slots[next..] }
}

// The duties before `i` are as they were. Of the other handovers in either day, only the old
// collection at `i` can be in the past.
pub spec fn is_past_kept_before(day: KeyDay, changed: KeyDay, i: Size, now: Int) -> Bool {
  i < day.slots.size
    and i <= changed.slots.size
    and (every j in 0..i { changed.duty(j) == day.duty(j) })
    and (every j in i..day.slots.size {
      (j == i or now < day.collect(j).at) and now < day.give(j).at
    })
    and (every j in i..changed.slots.size {
      now < changed.collect(j).at and now < changed.give(j).at
    })
}

// Gives a viewing or a key duty to another agent.
pub fn reassign(day: KeyDay, i: Size, agent_id: Str, now: Int) -> KeyDay fails Conflict {
  require i < day.slots.size
  claim if succeeds {
    result.terms == day.terms and has_same_past(day, result, now)
  }

  claim if succeeds { keeps_other_viewings(day, result, day.slots[i].id) }

  // The viewing goes to the chosen agent at the same times, and doesn't stay with its old one too.
  spec given = Slot { ..day.slots[i], agent_id }
  claim if succeeds and given.purpose is :viewing { result.slots.has(given) }
  claim if succeeds {
    every slot in result.slots { slot == given or is_another(slot, day, i) }
  }

  var slots = day.slots
  slots[i].agent_id = agent_id
  replan(day, day.terms, slots, now)
}

// Plans the same viewings with a new travel time or wait, and with new times for these rounds.
pub fn change_terms(day: KeyDay, terms: Terms, now: Int, rounds: [Round] = []) -> KeyDay
    fails Conflict {
  require day.slots.all(slot => terms.has_time_to_carry(slot.retimed(rounds)))
  claim if succeeds { result.terms == terms and has_same_past(day, result, now) }
  claim if succeeds { is_just_retimed(day, result, rounds) }

  // It's only too late if the key has left the office, or would have had to.
  claim if fails Conflict.too_late {
    any slot in day.slots {
      min(day.terms.leaves(slot), terms.leaves(slot.retimed(rounds))) <= now
    }
  }

  replan(day, terms, day.slots.map(slot => slot.retimed(rounds)), now)
}

// As `has_same_viewings`, but these rounds have their new times.
pub spec fn is_just_retimed(day: KeyDay, changed: KeyDay, rounds: [Round]) -> Bool {
  (every slot in day.slots {
    slot.purpose is :key_duty or changed.slots.has(slot.retimed(rounds))
  })
    and (every slot in changed.slots {
      any was in day.slots { slot == was.retimed(rounds) }
    })
}

// Every viewing stays, with its agent and its times, and nothing is added.
pub spec fn has_same_viewings(day: KeyDay, changed: KeyDay) -> Bool {
  (every slot in day.slots { slot.purpose is :key_duty or changed.slots.has(slot) })
    and (every slot in changed.slots { day.slots.has(slot) })
}

// Whether this is one of the day's slots, other than the one at `i`.
pub spec fn is_another(slot: Slot, day: KeyDay, i: Size) -> Bool {
  any j in 0..day.slots.size { j != i and day.slots[j] == slot }
}

pub spec fn keeps_other_viewings(day: KeyDay, changed: KeyDay, id: Str) -> Bool {
  every slot in day.slots {
    slot.id == id or slot.purpose is :key_duty or changed.slots.has(slot)
  }
}
