// Tells an agent that their instructions have been redrawn, until they acknowledge it.
import calls { Seen }
import time
import server/backend { Tx, User }
import server/store
import ../share/clock { Minute }
import ../share/instructions { Instructions }
import ./access
import ./diary_rules
import ./fairness { FlagKey, key_of }
import ./key_day { Duty, KeyDay }
import ./losses { Loss, losses_in }
import ./outings { are_agents_free }
import ./state { DatedDuty, DayKey, Flag, State }
import ./viewings { instructions_for }

pub type Flags = store.Table<FlagKey, Flag>

// Every change to a key's day is saved through here. `subject` is the slot that the user has acted
// on, which they needn't be told about, and `cause` tells everyone else what was done.
pub fn save_day(edit db: State, edit tx: Tx, key: DayKey, day: KeyDay, subject: Str?, cause: Str) {
  proved require fairness.may_save(db, tx, key, day)
  proved require outings.is_cleared(db, key, day)
  proved require if subject is some(id) {
    fairness.is_own_doing(db.key_days.row(key), day, tx.user_id, id)
  }

  claim if subject is some(id) {
    db.flags.row((tx.user_id, id)) == (old db).flags.row((tx.user_id, id))
  }

  claim fairness.is_fair(old db, db, old tx)
  claim if are_agents_free(old db) { are_agents_free(db) }
  claim identical(db, State { ..old db, key_days: db.key_days, flags: db.flags })
  claim db.key_days.differs_only_at(old db.key_days, key)
  claim db.key_days.row(key) == if day.slots.is_empty() { none } else { some(day) }

  before = if db.key_days.get(key) is some(row) { row.duties() } else { List<Duty>() }
  to_tell = redrawn(before, day.duties())
    .filter(duty => duty.slot.agent_id != tx.user_id or subject != duty.slot.id)
  raise_all(edit db.flags, edit tx, key, to_tell, before, cause)
  if day.slots.is_empty() { db.key_days.remove(key) } else { db.key_days.put(key, day) }

  spec (was, saved) = ((old db).key_days.row(key), db.key_days.row(key))
  prove diary_rules.duties_of(saved) == day.duties() and diary_rules.duties_of(was) == before
  prove every duty in to_tell { fairness.is_redrawn(key_of(duty), was, saved) }
  prove every duty: Duty {
    if fairness.is_news(duty, was, saved, tx.user_id) { to_tell.has(duty) }
  }

  prove fairness.are_days_fair(old db, db, old tx)
  prove fairness.is_everyone_told(old db, db, tx.user_id)
  prove fairness.are_flags_news(old db, db)
  proof outings.saving_keeps_agents_free(old db, db, key, day)
}

// Removes the user's flags on viewings that they've just moved or cancelled themselves.
pub fn clear_own(edit flags: Flags, user_id: Str, ids: [Text]) {
  claim are_just_cleared(old flags, flags, user_id, ids)

  for done, id in ids {
    invariant are_just_cleared(old flags, flags, user_id, ids[..done])

    flags.remove((user_id, id))
  }
}

pub spec fn are_just_cleared(was: Flags, flags: Flags, user_id: Str, ids: [Text]) -> Bool {
  flags.has_same_origin(was)
    and (every key: FlagKey {
      flags.row(key) == if key.0 == user_id and ids.has(key.1) { none } else { was.row(key) }
    })
}

// Flags each of these duties, and touches no other flag.
fn raise_all(
  edit flags: Flags,
  edit tx: Tx,
  key: DayKey,
  duties: [Duty],
  before: [Duty],
  cause: Str,
) {
  claim are_just_raised(old flags, flags, duties, key)

  for done, duty in duties {
    invariant are_just_raised(old flags, flags, duties[..done], key)

    flag_key = (duty.slot.agent_id, duty.slot.id)
    var flag = Flag {
      date: key.0,
      start: duty.slot.start,
      end: duty.slot.end,
      purpose: duty.slot.purpose,
      home_id: key.1,
      was: find(before, duty).map(known => DatedDuty { date: key.0, duty: known }),
      cause,
      revision: tx.new_id(),
    }

    if flags.get(flag_key) is some(unread) {
      if flag.revision <= unread.revision { panic("a new id sorts after the earlier ones") }
      flag.was = unread.was  // After several changes, the agent is still shown what they last knew.
    }

    flags.put(flag_key, flag)
  }
}

spec fn are_just_raised(was: Flags, flags: Flags, duties: [Duty], key: DayKey) -> Bool {
  flags.has_same_origin(was)
    and (every duty in duties {
      fairness.is_raised(was.row(key_of(duty)), flags.row(key_of(duty)))
    })
    and (every other: FlagKey {
      flags.row(other) == was.row(other)
        or (duties.any(duty => key_of(duty) == other)
          and flags.row(other) is some(flag)
          and (flag.date, flag.home_id) == key)
    })
}

// The duties that are new or different, and those that have gone or been replaced.
pub fn redrawn(before: [Duty], after: [Duty]) -> List<Duty> {
  claim every duty: Duty { result.has(duty) == (before.has(duty) != after.has(duty)) }

  before.filter(duty => not after.has(duty)) + after.filter(duty => not before.has(duty))
}

fn find(duties: [Duty], wanted: Duty) -> Duty? {
  duties.first_where(
    it => it.slot.id == wanted.slot.id and it.slot.agent_id == wanted.slot.agent_id
  )
}

// What an agent acknowledges. Its revision is new at each change.
pub data Mark { viewing_id: Text, revision: Text }

pub data DatedPlan { date: time.Date, plan: Instructions }

// `was` is none if the viewing is new to this agent. If it's no longer theirs, `now` is none, and
// `lost` says what has gone. It's headed and sorted by `date`, `start` and `end`.
pub data ShownFlag {
  mark: Mark,
  address: Text,
  date: time.Date,
  start: Minute?,
  end: Minute?,
  cause: Text,
  was: DatedPlan?,
  now: DatedPlan?,
  lost: List<Loss>,
}

// The user's flags, soonest first.
export query mine(user: User, db: State) -> List<ShownFlag> {
  access.own_flags(db, user)
    .map(((viewing_id, flag)) => shown(db, user, viewing_id, flag))
    .sorted_by(flag => (flag.date, flag.start else 0))
}

fn shown(db: State, user: User, viewing_id: Str, flag: Flag) -> ShownFlag {
  (now, lost) = (access.own_duty(db, user, viewing_id), losses_in(db, user.id, viewing_id, flag))
  (date, start, end) = heading(now, lost)
  ShownFlag {
    mark: Mark { viewing_id, revision: flag.revision },
    address: access.home(db, flag.home_id).listing.address,
    date,
    start,
    end,
    cause: flag.cause,
    was: flag.was.map(dated => plan_for(db, dated)),
    now: now.map(dated => plan_for(db, dated)),
    lost,
  }
}

// The day and times as they are now, or else those of the first loss. An older flag may lack times.
fn heading(now: DatedDuty?, lost: [Loss]) -> (time.Date, Minute?, Minute?) {
  proved require now is not none or not lost.is_empty()

  if now is some(own) { return (own.date, own.duty.slot.start, own.duty.slot.end) }
  (lost[0].date, lost[0].start, lost[0].end)
}

fn plan_for(db: State, dated: DatedDuty) -> DatedPlan {
  DatedPlan { date: dated.date, plan: instructions_for(db, dated.duty) }
}

export mutation acknowledge(user: User, edit db: State, seen: Seen<Mark>) {
  viewing_id = seen.value.viewing_id
  flag = db.flags.get((user.id, viewing_id)) else return  // It was acknowledged on another device.
  seen.check_unchanged(
    Mark { viewing_id, revision: flag.revision },
    message: "That handover has changed again. Read it once more before you acknowledge it.",
  )
  db.flags.remove((user.id, viewing_id))
}
