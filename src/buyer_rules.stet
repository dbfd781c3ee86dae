// A buyer's details are saved for each viewing, under its agent, and for nothing else.
// `State.invariants` tests that of the saved rows, and `State.rules` has every mutation prove it.
import ./diary_rules { slots_of }
import ./key_day { Slot }
import ./state { DayKey, State }

pub spec fn are_buyers_in_place(db: State) -> Bool {
  (every key: DayKey {
    every slot in slots_on(db, key) {
      slot.purpose is :key_duty or db.buyers.row(slot.id)?.owner == slot.agent_id
    }
  })
    and (every id: Text {
      if db.buyers.row(id) is not none { is_viewing(db, id) }
    })
}

pub spec fn is_viewing(db: State, id: Str) -> Bool {
  any key: DayKey {
    any slot in slots_on(db, key) { slot.id == id and slot.purpose is :viewing }
  }
}

pub proof fn new_diary_has_its_buyers() { claim are_buyers_in_place(State {}) }

// A viewing that moves keeps its id and its agent, so its buyer needn't be touched.
pub proof fn move_keeps_buyers(
  before: State,
  after: State,
  moved: Slot,
  left: DayKey,
  joined: DayKey,
) {
  require identical(before.buyers, after.buyers)
  require moved.purpose is :viewing, slots_on(before, left).has(moved)
  require any slot in slots_on(after, joined) { slot.id == moved.id and slot.purpose is :viewing }
  require every key: DayKey {
    every slot in slots_on(after, key) {
      (slot.id == moved.id and slot.agent_id == moved.agent_id) or slots_on(before, key).has(slot)
    }
  }

  require every key: DayKey {
    every slot in slots_on(before, key) {
      slot.id == moved.id or slot.purpose is :key_duty or slots_on(after, key).has(slot)
    }
  }

  claim if are_buyers_in_place(before) { are_buyers_in_place(after) }

  prove is_viewing(after, moved.id)
  prove every id: Text {
    if id != moved.id and is_viewing(before, id) { is_viewing(after, id) }
  }
}

spec fn slots_on(db: State, key: DayKey) -> [Slot] { slots_of(db.key_days.row(key)) }

// Whether a buyer is saved under this id just if it's a viewing's, and then under its agent.
pub fn is_buyer_in_place(db: State, id: Str) -> Bool {
  slots = slots_of(db.key_days.find(it => it.slot, id)?.1)
  viewing = slots.first_where(slot => slot.id == id and slot.purpose is :viewing)
  db.buyers.get(id)?.owner == viewing?.agent_id
}
