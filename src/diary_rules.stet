// The tests that `State.rules` makes of a key's day that has changed. They're written apart from
// replanning.stet and flags.stet, so that they'd catch a slip in either.
import time
import server/members { Members }
import ./fairness { FlagKey }
import ./key_day { Duty, KeyDay, Slot, Terms }
import ./state { Flag, Home, State }

// Other people's slots are as they were, but for a key duty that has lapsed. A manager may also
// change whose they are, or when their round leaves and is back.
pub fn leaves_others_alone(before: [Slot], after: [Slot], user_id: Str, is_manager: Bool) -> Bool {
  before.all(
    slot => slot.agent_id == user_id
      or slot.purpose is :key_duty
      or is_among(slot, after, is_manager)
  ) and after.all(slot => slot.agent_id == user_id or is_among(slot, before, is_manager))
}

fn is_among(slot: Slot, slots: [Slot], is_manager: Bool) -> Bool {
  slots.any(
    other => other == slot
      or (is_manager
        and other.round?.id == slot.round?.id
        and Slot { ..other, agent_id: slot.agent_id, round: slot.round } == slot)
  )
}

// Each slot whose time is new is at a home that's open for it.
pub fn new_times_are_open(before: [Slot], after: [Slot], listed: Home?, date: time.Date) -> Bool {
  after.all(slot => {
    has_old_time(slot, before)
      or (listed is some(home)
        and home.is_on_market
        and home.listing.is_open_for(date, slot.start, slot.end))
  })
}

fn has_old_time(slot: Slot, before: [Slot]) -> Bool {
  before.any(was => was.id == slot.id and was.start == slot.start and was.end == slot.end)
}

// No slot whose time is new gets the key from a disabled account at the door, or hands it to one.
pub fn arranges_nothing_with_leavers(before: [Slot], saved: KeyDay?, accounts: Members) -> Bool {
  day = saved else return true
  every i, slot in day.slots {
    has_old_time(slot, before) or meets_no_leaver(day.duty(i), accounts)
  }
}

pub fn meets_no_leaver(duty: Duty, accounts: Members) -> Bool {
  not (duty.collect.agent_id is some(giver) and accounts.get(giver)?.disabled == true)
    and not (duty.give.agent_id is some(taker) and accounts.get(taker)?.disabled == true)
}

// Whoever is given a slot has time to get to it from the office, or has the key at its door.
pub fn new_agents_can_get_there(before: [Slot], saved: KeyDay?, now: Int) -> Bool {
  day = saved else return true
  every i, slot in day.slots {
    not has_new_agent(slot, before) or can_get_there(day, i, now)
  }
}

fn has_new_agent(slot: Slot, before: [Slot]) -> Bool {
  before.any(was => was.id == slot.id)
    and not before.any(was => was.id == slot.id and was.agent_id == slot.agent_id)
}

pub fn can_get_there(day: KeyDay, i: Size, now: Int) -> Bool {
  require i < day.slots.size

  now < day.outing(i).start or day.collect(i).agent_id == day.slots[i].agent_id
}

pub fn has_terms_of(day: KeyDay, home: Home) -> Bool {
  day.terms.travel == home.listing.travel and day.terms.longest_wait == home.listing.longest_wait
}

// The viewings that haven't started are within the home's hours. If the home's travel time or wait
// is new, the day has it too, unless the key has left the office, or would have had to.
pub fn fits_listing(day: KeyDay, home: Home, old_terms: Terms, date: time.Date, now: Int) -> Bool {
  are_open = day.slots.all(
    slot => slot.purpose is :key_duty
      or slot.start <= now
      or home.listing.is_open_for(date, slot.start, slot.end)
  )
  travel = max(day.terms.travel, home.listing.travel)
  are_open
    and (home.terms() == old_terms
      or has_terms_of(day, home)
      or day.slots.any(
        slot => slot.start - travel <= now or (slot.round is some(round) and round.leaves <= now)
      ))
}

// Both have the same agents collect and give the key in the same ways, up to that minute, but for a
// collection that the user has undone.
pub fn agree_until(was: KeyDay?, day: KeyDay?, now: Int, user_id: Str) -> Bool {
  claim if fairness.has_same_past(was, day, now) { result }
  claim if fairness.undoes_own_collection(was, day, now, user_id) { result }

  (before, after) = (duties_of(was), duties_of(day))
  before.all(duty => is_past_among(duty, after, now) or is_undone(duty, after, now, user_id))
    and after.all(duty => is_past_among(duty, before, now))
}

// The user's own key duty has gone, which began at the office and wasn't over.
fn is_undone(duty: Duty, after: [Duty], now: Int, user_id: Str) -> Bool {
  duty.slot.agent_id == user_id
    and duty.slot.purpose is :key_duty
    and duty.collect.agent_id is none
    and now < duty.give.at
    and after.all(it => it.slot.id != duty.slot.id)
}

fn is_past_among(duty: Duty, others: [Duty], now: Int) -> Bool {
  agent_id = duty.slot.agent_id
  (now < duty.collect.at
      or others.any(it => it.slot.agent_id == agent_id and it.collect == duty.collect))
    and (now < duty.give.at
      or others.any(it => it.slot.agent_id == agent_id and it.give == duty.give))
}

// Whether that agent's duty has been added, removed or changed.
pub fn is_redrawn(before: [Duty], after: [Duty], agent_id: Str, id: Str) -> Bool {
  before.any(it => it.slot.agent_id == agent_id and it.slot.id == id and not after.has(it))
    or after.any(it => it.slot.agent_id == agent_id and it.slot.id == id and not before.has(it))
}

pub fn slots_of(day: KeyDay?) -> List<Slot> { day?.slots else [] }

pub fn duties_of(saved: KeyDay?) -> List<Duty> {
  if saved is some(day) { day.duties() } else { [] }
}

// Whether this duty is in only one of the two days, and its agent has to be told. The user needs no
// telling about a slot that they've added, removed or altered themselves, but does if it's only its
// round that has been redrawn.
pub fn is_news(duty: Duty, before: [Duty], after: [Duty], user_id: Str) -> Bool {
  is_slot_kept = before.any(it => is_same_visit(it.slot, duty.slot))
    and after.any(it => is_same_visit(it.slot, duty.slot))
  before.has(duty) != after.has(duty) and (duty.slot.agent_id != user_id or is_slot_kept)
}

pub fn is_same_visit(one: Slot, other: Slot) -> Bool { Slot { ..one, round: other.round } == other }

// Each agent who has to be told has a flag that they hadn't seen before the change.
pub fn is_news_flagged(
  before: State,
  after: State,
  was: KeyDay?,
  day: KeyDay?,
  user_id: Str,
) -> Bool {
  claim result == every duty: Duty {
    key = fairness.key_of(duty)
    if fairness.is_news(duty, was, day, user_id) {
      after.flags.row(key) is some(flag) and flag.revision != before.flags.row(key)?.revision
    }
  }

  (old_duties, duties) = (duties_of(was), duties_of(day))
  (old_duties + duties).all(duty => {
    key = (copy duty.slot.agent_id, copy duty.slot.id)
    not is_news(duty, old_duties, duties, user_id)
      or (after.flags.get(key) is some(flag) and flag.revision != before.flags.get(key)?.revision)
  })
}

// The flag's duty has just been redrawn. If it was flagged already, what its agent last knew is
// kept.
pub fn is_flag_news(before: State, after: State, key: FlagKey, unread: Flag?, flag: Flag) -> Bool {
  claim result
    == (fairness.is_redrawn(
      key,
      before.key_days.row((flag.date, flag.home_id)),
      after.key_days.row((flag.date, flag.home_id)),
    ) and (if unread is some(earlier) { earlier.was == flag.was }))

  day_key = (flag.date, copy flag.home_id)
  (was, day) = (before.key_days.get(day_key), after.key_days.get(day_key))
  if unread is some(earlier) and earlier.was != flag.was { return false }
  is_redrawn(duties_of(was), duties_of(day), key.0, key.1)
}
