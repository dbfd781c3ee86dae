// Tells an agent that their instructions have been redrawn, until they acknowledge it.
import calls { Seen }
import time
import server/backend { Tx, User }
import ../share/instructions { Instructions }
import ./access
import ./fairness
import ./key_day { Duty, KeyDay }
import ./state { DayKey, Flag, State }
import ./viewings { instructions_for }

// Every change to a key's day is saved through here. `subject` is the slot that the user has acted
// on, which they needn't be told about, and `cause` tells everyone else what was done.
pub fn save_day(edit db: State, edit tx: Tx, key: DayKey, day: KeyDay, subject: Str, cause: Str) {
  proved require fairness.may_save(db, tx, key, day)
  claim fairness.is_fair(old db, db, old tx)
  claim identical(db, State { ..old db, key_days: db.key_days, flags: db.flags })
  claim db.key_days.differs_only_at(old db.key_days, key)
  claim db.key_days.row(key) == if day.slots.is_empty() { none } else { some(day) }

  before = if db.key_days.get(key) is some(saved) { saved.duties() } else { List<Duty>() }
  for duty in redrawn(before, day.duties()) {
    flag_key = (duty.slot.agent_id, duty.slot.id)
    if flag_key == (tx.user_id, subject) { continue }

    // After several changes, the agent is still shown what they last knew.
    was = if db.flags.get(flag_key) is some(unread) { unread.was } else { find(before, duty) }
    db.flags.put(flag_key, Flag { date: key.0, home_id: key.1, was, cause, revision: tx.new_id() })
  }

  if day.slots.is_empty() { db.key_days.remove(key) } else { db.key_days.put(key, day) }
}

// The duties that are new or different, and those that have gone or been replaced.
pub fn redrawn(before: [Duty], after: [Duty]) -> List<Duty> {
  claim every duty in before { result.has(duty) != after.has(duty) }
  claim every duty in after { result.has(duty) != before.has(duty) }

  before.filter(duty => not after.has(duty)) + after.filter(duty => not before.has(duty))
}

fn find(duties: [Duty], wanted: Duty) -> Duty? {
  duties.first_where(
    it => it.slot.id == wanted.slot.id and it.slot.agent_id == wanted.slot.agent_id
  )
}

// What an agent acknowledges. Its revision is new at each change.
pub data Mark { viewing_id: Text, revision: Text }

// `was` is none if the viewing is new to this agent, and `now` is none if it's no longer theirs.
pub data ShownFlag {
  mark: Mark,
  address: Text,
  date: time.Date,
  cause: Text,
  was: Instructions?,
  now: Instructions?,
}

// The user's flags, soonest first.
export query mine(user: User, db: State) -> List<ShownFlag> {
  access.own_flags(db, user)
    .map(((viewing_id, flag)) => shown(db, user, viewing_id, flag))
    .sorted_by(flag => (flag.date, flag.now?.start else flag.was?.start else 0))
}

fn shown(db: State, user: User, viewing_id: Str, flag: Flag) -> ShownFlag {
  ShownFlag {
    mark: Mark { viewing_id, revision: flag.revision },
    address: access.home(db, flag.home_id).listing.address,
    date: flag.date,
    cause: flag.cause,
    was: flag.was.map(duty => instructions_for(db, duty)),
    now: access.own_duty(db, user, viewing_id).map(duty => instructions_for(db, duty)),
  }
}

export mutation acknowledge(user: User, edit db: State, seen: Seen<Mark>) {
  viewing_id = seen.value.viewing_id
  flag = db.flags.get((user.id, viewing_id)) else return  // It was acknowledged on another device.
  seen.check_unchanged(
    Mark { viewing_id, revision: flag.revision },
    message: "That handover has changed again. Read it once more before you acknowledge it.",
  )
  db.flags.remove((user.id, viewing_id))
}
