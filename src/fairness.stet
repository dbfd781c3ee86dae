// The steps by which the diary's rules are proved for every mutation. `flags.save_day` asks its
// callers to prove `may_save`, and a function that saves several days claims `is_fair`. Nothing
// here runs or is trusted, since what's proved in the end is `State.rules`.
import server/backend { Tx }
import ./diary_rules { slots_of }
import ./key_day { KeyDay }
import ./roles { Role }
import ./state { DayKey, State }

pub type FlagKey = (Text, Text)  // an agent's id, and a viewing's

// Whether `State.rules` lets this change make `day` the one that's saved under `key`.
pub spec fn may_save(db: State, tx: Tx, key: DayKey, day: KeyDay?) -> Bool {
  was = db.key_days.row(key)
  is_manager = tx.role >= Role.manager.rank()
  diary_rules.leaves_others_alone(slots_of(was), slots_of(day), tx.user_id, is_manager)
}

pub spec fn is_fair(before: State, after: State, tx: Tx) -> Bool {
  (every key: DayKey { is_day_fair(before, after, tx, key) })
    and (every key: FlagKey { is_flag_fair(before, after, tx, key) })
}

spec fn is_day_fair(before: State, after: State, tx: Tx, key: DayKey) -> Bool {
  day = after.key_days.row(key)
  day == before.key_days.row(key) or may_save(before, tx, key, day)
}

spec fn is_flag_fair(before: State, after: State, tx: Tx, key: FlagKey) -> Bool {
  after.flags.row(key) is not none or before.flags.row(key) is none or key.0 == tx.user_id
}
