// A round is saved a home at a time. These are the steps which prove that the whole change is then
// as fair as each part. As in fairness.stet, nothing here runs or is trusted.
import server/backend { Tx }
import ./access { Placed, is_on_day }
import ./buyer_rules { are_buyers_in_place }
import ./fairness { FlagKey }
import ./flags
import ./outings { are_agents_free }
import ./roles { Role }
import ./state { DayKey, State }

// A fair change to days, flags and buyers, which keeps what's true of the whole diary.
pub spec fn is_sound(before: State, after: State, tx: Tx) -> Bool {
  fairness.is_fair(before, after, tx) and keeps_the_diary(before, after, tx)
}

pub spec fn keeps_the_diary(before: State, after: State, tx: Tx) -> Bool {
  (if are_agents_free(before) { are_agents_free(after) })
    and (if are_buyers_in_place(before) {
      are_buyers_in_place(after) and touches_own_buyers(before, after, tx)
    })
    and identical(after, State {
      ..before,
      key_days: after.key_days,
      flags: after.flags,
      buyers: after.buyers,
    })
}

spec fn touches_own_buyers(before: State, after: State, tx: Tx) -> Bool {
  tx.role >= Role.manager.rank()
    or (every id: Text {
      (was, buyer) = (before.buyers.row(id), after.buyers.row(id))
      identical(was, buyer)
        or ((was is none or was?.owner == tx.user_id)
          and (buyer is none or buyer?.owner == tx.user_id))
    })
}

// A sound change to one home's days, to which it adds no slot but the one with this id.
pub spec fn is_step(before: State, after: State, tx: Tx, home_id: Str, id: Str) -> Bool {
  is_sound(before, after, tx)
    and (every key: DayKey {
      key.1 == home_id or after.key_days.row(key) == before.key_days.row(key)
    })
    and (every key: DayKey {
      every other: Text {
        other == id or is_on_day(before, other, key) or not is_on_day(after, other, key)
      }
    })
}

// The first `done` of these viewings have been saved, and the other homes are as they were.
pub spec fn is_partway(before: State, after: State, tx: Tx, viewings: [Placed], done: Int) -> Bool {
  is_sound(before, after, tx)
    and (every i, viewing in viewings {
      every key: DayKey {
        if key.1 == viewing.home_id {
          i < done or after.key_days.row(key) == before.key_days.row(key)
        } else {
          not is_on_day(after, viewing.slot().id, key)
        }
      }
    })
}

pub proof fn next_viewing(
  before: State,
  between: State,
  after: State,
  tx: Tx,
  viewings: [Placed],
  done: Size,
) {
  require done < viewings.size and access.are_placed_apart(before, viewings)
  require is_partway(before, between, tx, viewings, done)
  require is_step(between, after, tx, viewings[done].home_id, viewings[done].slot().id)
  claim is_partway(before, after, tx, viewings, done + 1)

  // The user's flags on the other viewings aren't touched.
  claim every i, viewing in viewings {
    i == done or has_same_flag(between, after, (tx.user_id, viewing.slot().id))
  }

  fairness.steps_add_up(before, between, after, tx)
  prove every i, viewing in viewings { i == done or viewing.slot().id != viewings[done].slot().id }
}

// The user may clear any of their flags that the change hasn't raised.
pub proof fn clearing_is_fair(before: State, saved: State, after: State, tx: Tx, ids: [Text]) {
  require is_sound(before, saved, tx) and identical(after, State { ..saved, flags: after.flags })
  require every id in ids { has_same_flag(before, saved, (tx.user_id, id)) }
  require flags.are_just_cleared(saved.flags, after.flags, tx.user_id, ids)
  claim fairness.is_fair_once_cleared(before, after, tx) and keeps_the_diary(before, after, tx)
}

pub spec fn has_same_flag(before: State, after: State, key: FlagKey) -> Bool {
  after.flags.row(key) == before.flags.row(key)
}
