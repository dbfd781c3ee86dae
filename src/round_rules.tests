// These tests break each rule about rounds on purpose, as state.tests does for the others.
import server/saved_state
import ./roles { Role }
import ./state { Flag, Home }
import ./testing/calendar { at, moment_at, tuesday }
import ./testing/samples { listing_at, on_round, set_day, slot }

const places: List<Text> = ["mill", "church", "quay", "farm"]

// Ann's viewings, one at each home in turn. Every home is 20 minutes away.
fn round_at(starts: [Str], leaves: Str, back: Str) -> List<Slot?> {
  List.filled_by(starts.size, i => {
    if starts[i] == "" { return none }
    start = at(starts[i])
    some(on_round(Slot { id: places[i], agent_id: "ann", start, end: start + 30 }, leaves, back))
  })
}

fn usual() -> List<Slot?> { round_at(["10:00", "10:35", "11:10"], "09:40", "12:00") }

// Returns the name of the rule that's broken, if any, when Ann changes the one to the other. She's
// a manager, and everyone is flagged for whatever has changed.
fn broken_rule(was: [Slot?], changed: [Slot?], now: Str = "09:00") -> Text? {
  var before = State {}
  var tx = saved_state.fake_tx("ann", moment_at(now, tuesday), Role.manager.rank())
  for i, home_id in places {
    before.homes.insert(home_id, Home { listing: listing_at(home_id) })
    set_day(edit before, home_id, slot_at(was, i))
  }

  var after = copy before
  for i, home_id in places {
    set_day(edit after, home_id, slot_at(changed, i))
    if slot_at(was, i) == slot_at(changed, i) { continue }
    for told in slot_at(was, i) + slot_at(changed, i) {
      after.flags.put((told.agent_id, told.id), Flag {
        date: tuesday,
        home_id,
        was: none,
        cause: "",
        revision: "1",
      })
    }
  }

  saved_state.run_rules(before, after, edit tx)
  tx.broken_rule.map(error => "{error.text()}")
}

fn slot_at(slots: [Slot?], i: Size) -> List<Slot> {
  if slots.get(i) is some(some(found)) { [copy found] } else { [] }
}

fn edited(slots: [Slot?], positions: [Size], change: fn(edit Slot)) -> List<Slot?> {
  var copies = slots.list()
  for i in positions {
    if edit copies[i] is some(found) { change(edit found) }
  }

  copies
}

const trip_rule = "a round is one agent's trip, with time for each drive"
const whole_rule = "a round is reserved, moved or given away whole"
const times_rule = "a round's times follow its viewings until it leaves, and then stand"

test "a round is one agent's trip, with time for each drive" {
  expect broken_rule([], usual()) is none
  expect broken_rule([], round_at(["10:00", each("10:00", "10:34"), "11:10"], "09:40", "12:00"))
    == trip_rule
  expect broken_rule([], edited(usual(), [1], it => it = on_round(it, "09:35", "12:00")))
    == trip_rule
  expect broken_rule(usual(), edited(usual(), [1], it => it.agent_id = "bo")) == trip_rule
}

test "its agent is needed for nothing else, even between two of its viewings" {
  long_way = round_at(["10:00", "14:00", ""], "09:40", "14:50")
  expect broken_rule(long_way, long_way + [some(slot("ann", "12:00", "12:30"))])
    == "no agent is needed for two homes at once"
}

test "a round is moved or given away whole" {
  expect broken_rule(usual(), round_at(["11:00", "11:35", "12:10"], "10:40", "13:00")) is none
  expect broken_rule(usual(), edited(usual(), [0, 1, 2], it => it.agent_id = "bo")) is none
  in_part = each(
    round_at(["10:00", "10:35", "11:15"], "09:40", "12:05"),
    round_at(["11:00", "", "12:10"], "10:40", "13:00"),
    edited(round_at(["10:00", "", "11:10"], "09:40", "12:00"), [0, 2], it => it.agent_id = "bo"),
    edited(round_at(["10:00", "10:35", "11:10"], "09:40", "12:05"), [2], it => it.end += 5),
  )
  expect broken_rule(usual(), in_part) == whole_rule
}

test "no viewing joins a round, and only the last one left parts from it" {
  pair = round_at(["10:00", "10:35"], "09:40", "11:25")
  alone = edited(pair[..1], [0], it => it.round = none)
  expect broken_rule(pair, alone) is none
  expect broken_rule(pair, usual()) == whole_rule and broken_rule(alone, pair) == whole_rule
  expect broken_rule(pair, edited(alone, [0], it => it.end += 5)) == whole_rule
  far_apart = round_at(["10:00", "14:00"], "09:40", "14:50")
  expect broken_rule(far_apart, edited(far_apart, [0, 1], it => it.round = none)) == whole_rule
}

test "a round's times follow its viewings until it leaves" {
  expect broken_rule(usual(), round_at(["", "10:35", "11:10"], "10:15", "12:00")) is none
  stale = each(
    round_at(["", "10:35", "11:10"], "09:40", "12:00"),
    round_at(["10:00", "10:35"], "09:40", "12:00"),
    round_at(["10:00"], "09:40", "10:50"),
    edited(usual(), [1], it => it.purpose = :key_duty),
  )
  expect broken_rule(usual(), stale) == times_rule
}

test "a round's times stand once it has left" {
  with_duty = edited(usual(), [2], it => it.purpose = :key_duty)
  expect broken_rule(usual(), with_duty, now: "09:40") is none
  expect broken_rule(with_duty, usual()[..2], now: "09:40") is none
  expect broken_rule(with_duty, round_at(["10:00", "10:35"], "09:40", "11:25"), now: "09:40")
    == times_rule
}
