// A buyer's details are saved for each viewing, under its agent, and for nothing else.
// `State.invariants` tests that of the saved rows, and `State.rules` has every mutation prove it.
import ../share/instructions { Round }
import ./diary_rules { slots_of }
import ./key_day { KeyDay, Slot }
import ./replanning
import ./state { DayKey, State }

pub spec fn are_buyers_in_place(db: State) -> Bool {
  (every key: DayKey {
    every slot in slots_on(db, key) {
      slot.purpose is :key_duty or db.buyers.row(slot.id)?.owner == slot.agent_id
    }
  })
    and (every id: Text {
      if db.buyers.row(id) is not none { is_viewing(db, id) }
    })
}

pub spec fn is_viewing(db: State, id: Str) -> Bool {
  any key: DayKey {
    any slot in slots_on(db, key) { slot.id == id and slot.purpose is :viewing }
  }
}

pub proof fn new_diary_has_its_buyers() { claim are_buyers_in_place(State {}) }

// A change to one slot keeps the rule, if it leaves the right buyer under that slot's id.
pub proof fn one_slot_changes(before: State, after: State, changed: Slot, key: DayKey) {
  require after.buyers.differs_only_at(before.buyers, changed.id)
  require changed.purpose is :key_duty or slots_on(after, key).has(changed)
  require every other: DayKey {
    every slot in slots_on(after, other) {
      slot == changed or (slot.id != changed.id and slots_on(before, other).has(slot))
    }
  }

  require every other: DayKey {
    every slot in slots_on(before, other) {
      slot.id == changed.id or slot.purpose is :key_duty or slots_on(after, other).has(slot)
    }
  }

  spec owner = after.buyers.row(changed.id)?.owner
  claim if are_buyers_in_place(before)
      and (if changed.purpose is :viewing { owner == changed.agent_id } else { owner is none }) {
    are_buyers_in_place(after)
  }

  prove changed.purpose is :key_duty or is_viewing(after, changed.id)
  prove every id: Text {
    if id != changed.id and is_viewing(before, id) { is_viewing(after, id) }
  }
}

// New times for a day's rounds leave each viewing with its id and its agent.
pub proof fn retiming_keeps_buyers(
  before: State,
  after: State,
  key: DayKey,
  was: KeyDay,
  day: KeyDay,
  rounds: [Round],
) {
  require day == was or replanning.is_just_retimed(was, day, rounds)
  require slots_on(before, key) == was.slots and slots_on(after, key) == day.slots
  require after.key_days.differs_only_at(before.key_days, key)
    and identical(after.buyers, before.buyers)
  claim if are_buyers_in_place(before) { are_buyers_in_place(after) }

  prove every id: Text {
    if is_viewing(before, id) { is_viewing(after, id) }
  }
}

spec fn slots_on(db: State, key: DayKey) -> [Slot] { slots_of(db.key_days.row(key)) }

// Whether a buyer is saved under this id just if it's a viewing's, and then under its agent.
pub fn is_buyer_in_place(db: State, id: Str) -> Bool {
  slots = slots_of(db.key_days.find(it => it.slot, id)?.1)
  viewing = slots.first_where(slot => slot.id == id and slot.purpose is :viewing)
  db.buyers.get(id)?.owner == viewing?.agent_id
}
