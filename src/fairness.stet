// The steps by which the diary's rules are proved for every mutation. `flags.save_day` asks its
// callers to prove `may_save`, and a function that saves several days claims `is_fair`. Nothing
// here runs or is trusted, since what's proved in the end is `State.rules`.
import server/backend { Tx }
import ../share/instructions { Round }
import ./diary_rules { duties_of, slots_of }
import ./key_day { Duty, KeyDay, Terms }
import ./office
import ./replanning
import ./roles { Role }
import ./state { DayKey, Flag, State }

pub type FlagKey = (Text, Text)  // an agent's id, and a viewing's

// Whether `State.rules` lets this change make `day` the one that's saved under `key`.
pub spec fn may_save(db: State, tx: Tx, key: DayKey, day: KeyDay?) -> Bool {
  (was, home) = (db.key_days.row(key), db.homes.row(key.1))
  is_manager = tx.role >= Role.manager.rank()
  diary_rules.leaves_others_alone(slots_of(was), slots_of(day), tx.user_id, is_manager)
    and diary_rules.new_times_are_open(slots_of(was), slots_of(day), home, key.0)
    and diary_rules.arranges_nothing_with_leavers(slots_of(was), day, tx.members)
    and (if day is some(planned) {
      planned.terms == was?.terms or planned.terms == home?.terms()
    })
    and office.time_in(db.time_zone, tx.now) is some(clock)
    and diary_rules.new_agents_can_get_there(slots_of(was), day, clock.on(key.0))
    and (has_same_past(was, day, clock.on(key.0))
      or undoes_own_collection(was, day, clock.on(key.0), tx.user_id))
}

// As `replanning.has_same_past`, where a day with no slots isn't saved.
pub spec fn has_same_past(was: KeyDay?, day: KeyDay?, now: Int) -> Bool {
  (some(one), some(other)) =
    (was, day) else return is_all_to_come(was, now) and is_all_to_come(day, now)
  replanning.has_same_past(one, other, now)
}

// As `replanning.release` does, with the user's own key duty.
pub spec fn undoes_own_collection(was: KeyDay?, day: KeyDay?, now: Int, user_id: Str) -> Bool {
  some(one) = was else return false
  other = day else KeyDay { terms: one.terms }
  any i in 0..one.slots.size {
    slot = one.slots[i]
    slot.agent_id == user_id
      and slot.purpose is :key_duty
      and one.collect(i).agent_id is none
      and other.slots.all(it => it.id != slot.id)
      and replanning.is_past_kept_before(one, other, i, now)
  }
}

spec fn is_all_to_come(saved: KeyDay?, now: Int) -> Bool {
  if saved is some(day) {
    every i in 0..day.slots.size { now < day.collect(i).at and now < day.give(i).at }
  }
}

// Each day that has changed could be saved, and flags have been raised for those changes alone.
pub spec fn is_fair(before: State, after: State, tx: Tx) -> Bool {
  are_days_fair(before, after, tx)
    and is_everyone_told(before, after, tx.user_id)
    and are_flags_news(before, after)
}

pub spec fn are_days_fair(before: State, after: State, tx: Tx) -> Bool {
  every key: DayKey {
    day = after.key_days.row(key)
    day == before.key_days.row(key) or may_save(before, tx, key, day)
  }
}

pub spec fn is_everyone_told(before: State, after: State, user_id: Str) -> Bool {
  every key: DayKey {
    every duty: Duty {
      if is_news(duty, before.key_days.row(key), after.key_days.row(key), user_id) {
        is_raised(before.flags.row(key_of(duty)), after.flags.row(key_of(duty)))
      }
    }
  }
}

pub spec fn are_flags_news(before: State, after: State) -> Bool {
  every key: FlagKey { is_kept_or_news(before, after, key) }
}

// As `is_fair`, but the user may also have cleared flags of their own.
pub spec fn is_fair_once_cleared(before: State, after: State, tx: Tx) -> Bool {
  are_days_fair(before, after, tx)
    and is_everyone_told(before, after, tx.user_id)
    and (every key: FlagKey {
      (key.0 == tx.user_id and after.flags.row(key) is none) or is_kept_or_news(before, after, key)
    })
}

spec fn is_kept_or_news(before: State, after: State, key: FlagKey) -> Bool {
  (unread, raised) = (before.flags.row(key), after.flags.row(key))
  raised == unread
    or (is_raised(unread, raised)
      and raised is some(flag)
      and is_redrawn(
        key,
        before.key_days.row((flag.date, flag.home_id)),
        after.key_days.row((flag.date, flag.home_id)),
      ))
}

pub spec fn key_of(duty: Duty) -> FlagKey { (duty.slot.agent_id, duty.slot.id) }

// These two are opaque, so that a proof about a whole change doesn't go into each day's duties.
pub spec fn is_news(duty: Duty, was: KeyDay?, day: KeyDay?, user_id: Str) -> Bool {
  opaque

  claim if result { was != day }

  diary_rules.is_news(duty, duties_of(was), duties_of(day), user_id)
}

pub spec fn is_redrawn(key: FlagKey, was: KeyDay?, day: KeyDay?) -> Bool {
  opaque

  claim if result { was != day }
  claim if result {
    slots_of(was).any(it => it.id == key.1) or slots_of(day).any(it => it.id == key.1)
  }

  diary_rules.is_redrawn(duties_of(was), duties_of(day), key.0, key.1)
}

// There's a flag, and it's a later revision of any that was there.
pub spec fn is_raised(was: Flag?, raised: Flag?) -> Bool {
  raised is some(flag)
    and (if was is some(unread) { unread.revision < flag.revision and unread.was == flag.was })
}

// The user has altered their slot with this id, and not just its handovers or its round.
pub spec fn is_own_doing(was: KeyDay?, day: KeyDay, user_id: Str, id: Str) -> Bool {
  was == day
    or (every slot in day.slots {
      slot.id != id
        or slot.agent_id != user_id
        or not slots_of(was).any(it => diary_rules.is_same_visit(it, slot))
    })
}

// Each of the days that the home had, from today on, fits its listing.
pub spec fn are_days_fitted(
  before: State,
  after: State,
  home_id: Str,
  old_terms: Terms,
  now: Moment,
) -> Bool {
  office.time_in(before.time_zone, now) is some(clock)
    and (every key in before.key_days.all().from(clock.date).keys() {
      key.1 != home_id or is_fitted(after, key, old_terms, clock.on(key.0))
    })
}

pub spec fn is_fitted(db: State, key: DayKey, old_terms: Terms, now: Int) -> Bool {
  if db.key_days.row(key) is some(day) {
    db.homes.row(key.1) is some(home) and diary_rules.fits_listing(day, home, old_terms, key.0, now)
  }
}

// Two fair steps make a fair change, if no day is changed by both.
pub proof fn steps_add_up(before: State, between: State, after: State, tx: Tx) {
  require is_fair(before, between, tx), is_fair(between, after, tx)
  require identical(before.homes, between.homes), before.time_zone == between.time_zone
  require every key: DayKey {
    day = between.key_days.row(key)
    day == before.key_days.row(key) or day == after.key_days.row(key)
  }

  claim are_days_fair(before, after, tx)
  claim is_everyone_told(before, after, tx.user_id)
  claim are_flags_news(before, after)
}

// A manager who gives rounds new times leaves each slot with its agent, at its own time.
pub proof fn retiming_is_allowed(
  db: State,
  tx: Tx,
  key: DayKey,
  was: KeyDay,
  day: KeyDay,
  rounds: [Round],
) {
  require day == was or replanning.is_just_retimed(was, day, rounds)
  claim diary_rules.leaves_others_alone(was.slots, day.slots, tx.user_id, true)
  claim diary_rules.new_times_are_open(was.slots, day.slots, db.homes.row(key.1), key.0)
  claim diary_rules.arranges_nothing_with_leavers(was.slots, day, tx.members)
  claim every now: Int { diary_rules.new_agents_can_get_there(was.slots, day, now) }
}
