// What a mutation claims of the change that it saves, for one viewing or for a round. Saving one
// viewing `is_step`, a whole change `is_sound`, and one that then clears the user's own flags
// `is_sound_once_cleared`. As in fairness.stet, nothing here runs or is trusted.
import server/backend { Tx }
import ./access { is_on_day }
import ./buyer_rules { are_buyers_in_place }
import ./fairness { FlagKey }
import ./flags
import ./outings { are_agents_free }
import ./roles { Role }
import ./state { DayKey, State }

// A fair change to days, flags and buyers, which keeps what's true of the whole diary.
pub spec fn is_sound(before: State, after: State, tx: Tx) -> Bool {
  fairness.is_fair(before, after, tx) and keeps_the_diary(before, after, tx)
}

// As `is_sound`, but the user may also have cleared flags of their own.
pub spec fn is_sound_once_cleared(before: State, after: State, tx: Tx) -> Bool {
  fairness.is_fair_once_cleared(before, after, tx) and keeps_the_diary(before, after, tx)
}

spec fn keeps_the_diary(before: State, after: State, tx: Tx) -> Bool {
  (if are_agents_free(before) { are_agents_free(after) })
    and (if are_buyers_in_place(before) {
      are_buyers_in_place(after) and touches_own_buyers(before, after, tx)
    })
    and identical(after, State {
      ..before,
      key_days: after.key_days,
      flags: after.flags,
      buyers: after.buyers,
    })
}

spec fn touches_own_buyers(before: State, after: State, tx: Tx) -> Bool {
  tx.role >= Role.manager.rank()
    or (every id: Text {
      (was, buyer) = (before.buyers.row(id), after.buyers.row(id))
      identical(was, buyer)
        or ((was is none or was?.owner == tx.user_id)
          and (buyer is none or buyer?.owner == tx.user_id))
    })
}

// A sound change to one home's days, to which it adds no slot but the one with this id.
pub spec fn is_step(before: State, after: State, tx: Tx, home_id: Str, id: Str) -> Bool {
  is_sound(before, after, tx)
    and (every key: DayKey {
      key.1 == home_id or after.key_days.row(key) == before.key_days.row(key)
    })
    and (every key: DayKey {
      every other: Text {
        other == id or is_on_day(before, other, key) or not is_on_day(after, other, key)
      }
    })
}

// The user may clear any of their flags that the change hasn't raised.
pub proof fn clearing_is_fair(before: State, saved: State, after: State, tx: Tx, ids: [Text]) {
  require is_sound(before, saved, tx) and identical(after, State { ..saved, flags: after.flags })
  require every id in ids { has_same_flag(before, saved, (tx.user_id, id)) }
  require flags.are_just_cleared(saved.flags, after.flags, tx.user_id, ids)
  claim is_sound_once_cleared(before, after, tx)
}

pub spec fn has_same_flag(before: State, after: State, key: FlagKey) -> Bool {
  after.flags.row(key) == before.flags.row(key)
}
