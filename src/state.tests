// These tests break each rule in `State.rules` on purpose. The mutations never do, so nothing else
// would notice if a rule were weakened or removed.

import ./homes { listing_at }

const manager = Role.manager.rank()

fn sample_state() -> State {
  var sample = State {}
  sample.homes.insert("mill", Home { listing: listing_at("3 Mill Lane") })
  sample
}

// Returns the name of the rule that this edit breaks, if any.
fn broken_rule(user_id: Str, role: Int = 0, make_edit: fn(edit State)) -> Text? {
  before = sample_state()
  var after = copy before, tx = saved_state.fake_tx(user_id, Moment.epoch(), role)
  make_edit(edit after)
  saved_state.run_rules(before, after, edit tx)
  tx.broken_rule.map(error => "{error.text()}")
}

test "only a manager can set someone else's name" {
  expect broken_rule("ann", db => db.names.put("ann", "Ann")) is none
  expect broken_rule("bo", db => db.names.put("ann", "Ann")) is not none
  expect broken_rule("bo", manager, db => db.names.put("ann", "Ann")) is none
}

test "only a manager lists or changes a home" {
  (id, home) = (each("mill", "new"), Home { listing: listing_at("9 Quay Street") })
  expect broken_rule("mo", manager, db => db.homes.put(id, home)) is none
  expect broken_rule("ann", db => db.homes.put(id, home))
    == "only a manager lists or changes a home"
}
