// The tests that `State.rules` makes of a key's day that has changed. They're written apart from
// replanning.stet and flags.stet, so that they'd catch a slip in either.
import time
import ./key_day { Duty, KeyDay, Slot }
import ./state { Home }

// Other people's slots are as they were, but for a key duty that has lapsed. A manager may also
// change whose they are.
pub fn leaves_others_alone(before: [Slot], after: [Slot], user_id: Str, is_manager: Bool) -> Bool {
  before.all(
    slot => slot.agent_id == user_id
      or slot.purpose is :key_duty
      or is_among(slot, after, is_manager)
  ) and after.all(slot => slot.agent_id == user_id or is_among(slot, before, is_manager))
}

fn is_among(slot: Slot, slots: [Slot], under_any_agent: Bool) -> Bool {
  slots.any(
    other => other == slot
      or (under_any_agent and Slot { ..other, agent_id: slot.agent_id } == slot)
  )
}

// Each slot whose time is new is at a home that's open for it.
pub fn new_times_are_open(before: [Slot], after: [Slot], home: Home, date: time.Date) -> Bool {
  after.all(slot => {
    before.any(was => was.id == slot.id and was.start == slot.start and was.end == slot.end)
      or (home.is_on_market and home.listing.is_open_for(date, slot.start, slot.end))
  })
}

pub fn has_terms_of(day: KeyDay, home: Home) -> Bool {
  day.terms.travel == home.listing.travel and day.terms.longest_wait == home.listing.longest_wait
}

// The viewings that haven't started are within the home's hours. The day has the home's travel time
// and wait, unless the key has left the office, or would have had to.
pub fn fits_listing(day: KeyDay, home: Home, date: time.Date, now: Int) -> Bool {
  are_open = day.slots.all(
    slot => slot.purpose is :key_duty
      or slot.start <= now
      or home.listing.is_open_for(date, slot.start, slot.end)
  )
  travel = max(day.terms.travel, home.listing.travel)
  are_open and (has_terms_of(day, home) or day.slots.any(slot => slot.start - travel <= now))
}

// Both have the same agents collect and give the key in the same ways, up to that minute.
pub fn agree_until(before: [Duty], after: [Duty], now: Int) -> Bool {
  before.all(duty => is_past_among(duty, after, now))
    and after.all(duty => is_past_among(duty, before, now))
}

fn is_past_among(duty: Duty, others: [Duty], now: Int) -> Bool {
  agent_id = duty.slot.agent_id
  (now < duty.collect.at
      or others.any(it => it.slot.agent_id == agent_id and it.collect == duty.collect))
    and (now < duty.give.at
      or others.any(it => it.slot.agent_id == agent_id and it.give == duty.give))
}

// Whether that agent's duty has been added, removed or changed.
pub fn is_redrawn(before: [Duty], after: [Duty], agent_id: Str, id: Str) -> Bool {
  (before + after).any(
    duty => duty.slot.agent_id == agent_id
      and duty.slot.id == id
      and before.has(duty) != after.has(duty)
  )
}

pub fn slots_of(day: KeyDay?) -> List<Slot> { day?.slots else [] }

pub fn duties_of(saved: KeyDay?) -> List<Duty> {
  if saved is some(day) { day.duties() } else { [] }
}

// The agent and the id of each slot whose instructions differ between the two days. The user needs
// no telling about a slot that they've added, removed or altered themselves.
pub fn to_be_told(was: KeyDay?, day: KeyDay?, user_id: Str) -> List<(Text, Text)> {
  differing(was, day, user_id) + differing(day, was, user_id)
}

fn differing(one: KeyDay?, other: KeyDay?, user_id: Str) -> List<(Text, Text)> {
  day = one else return []
  var found = List<(Text, Text)>()
  for i, slot in day.slots {
    is_news = if other is some(changed) and changed.slots.find(slot) is some(j) {
      day.collect(i) != changed.collect(j) or day.give(i) != changed.give(j)
    } else {
      slot.agent_id != user_id
    }

    if is_news { found.push((slot.agent_id, slot.id)) }
  }

  found
}
