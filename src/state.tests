// These tests break each rule in `State.rules` on purpose. The mutations never do, so nothing else
// would notice if a rule were weakened or removed.

import ./key_day { Purpose, Slot }
import ./testing/calendar { at, moment_at, tuesday }
import ./testing/samples { buyer, hours, listing_at, on_round, set_buyer, set_day, slot, terms }

const manager = Role.manager.rank()

// Ann has a flagged viewing at Mill Lane, and there are none at Quay Street.
fn sample_state() -> State {
  var sample = State {}
  sample.homes.insert("mill", Home { listing: listing_at("3 Mill Lane") })
  sample.homes.insert("quay", Home { listing: listing_at("7 Quay Street") })
  set_day(edit sample, "mill", [anns])
  flag(edit sample, "ann", anns.id, revision: "1")
  sample
}

const anns = slot("ann", "10:00", "10:30")

fn flag(edit db: State, agent_id: Str, viewing_id: Str, revision: Str = "2") {
  db.flags.put((agent_id, viewing_id), Flag {
    date: tuesday,
    home_id: "mill",
    was: none,
    cause: "",
    revision,
  })
}

// Returns the name of the rule that this edit breaks, if any.
fn broken_rule(
  user_id: Str,
  role: Int = 0,
  now: Moment = Moment.epoch(),
  make_edit: fn(edit State),
) -> Text? {
  before = sample_state()
  var after = copy before, tx = saved_state.fake_tx(user_id, now, role)
  make_edit(edit after)
  saved_state.run_rules(before, after, edit tx)
  tx.broken_rule.map(error => "{error.text()}")
}

test "only a manager can set someone else's name" {
  expect broken_rule("ann", db => db.names.put("ann", "Ann")) is none
  expect broken_rule("bo", db => db.names.put("ann", "Ann")) is not none
  expect broken_rule("bo", manager, db => db.names.put("ann", "Ann")) is none
}

test "only a manager lists or changes a home" {
  (id, home) = (each("mill", "new"), Home { listing: listing_at("9 Quay Street") })
  expect broken_rule("mo", manager, db => db.homes.put(id, home)) is none
  expect broken_rule("ann", db => db.homes.put(id, home))
    == "only a manager lists or changes a home"
}

test "only a manager sets the time zone" {
  expect broken_rule("mo", manager, db => db.time_zone = "Europe/Dublin") is none
  expect broken_rule("ann", db => db.time_zone = "Europe/Dublin") is not none
}

test "only its agent reserves, moves or cancels a viewing" {
  rule = "only its agent reserves, moves or cancels a viewing"
  slots: List<Slot> = each(
    [],
    [Slot { ..anns, purpose: :key_duty }],
    [Slot { ..anns, end: anns.end + 5 }],
    [copy anns, slot("ann", "14:00", "14:30")],
  )
  expect broken_rule("ann", db => set_day(edit db, "mill", slots)) is none
  expect broken_rule("bo", each(0, manager), db => set_day(edit db, "mill", slots)) == rule
}

test "only a manager gives a viewing to someone else" {
  given = [Slot { ..anns, agent_id: "bo" }]
  expect broken_rule("mo", manager, db => {
    set_day(edit db, "mill", given)
    for agent_id in ["ann", "bo"] { flag(edit db, agent_id, anns.id) }
  }) is none

  expect broken_rule(each("ann", "bo"), db => set_day(edit db, "mill", given))
    == "only its agent reserves, moves or cancels a viewing"
}

test "a viewing is reserved only while its home is open" {
  expect broken_rule("bo", db => set_day(edit db, "quay", [slot("bo", "17:30", "18:00")])) is none
  outside = each(slot("bo", "08:55", "09:30"), slot("bo", "17:30", "18:05"))
  expect broken_rule("bo", db => set_day(edit db, "quay", [outside]))
    == "a viewing is reserved only while its home is open"
}

test "a viewing isn't reserved at a home that's off the market, or isn't listed" {
  slots = [slot("mo", "14:00", "14:30")]
  expect broken_rule("mo", manager, db => {
    expect db.homes.update("quay", home => home.is_on_market = false)
    set_day(edit db, "quay", slots)
  }) == "a viewing is reserved only while its home is open"

  expect broken_rule("mo", db => set_day(edit db, "nowhere", slots))
    == "a key's day belongs to a listed home"
}

// Adds an account to the change, and returns its id.
fn add_account(edit tx: saved_state.Tx, is_disabled: Bool) -> Text {
  id = members.add_account(edit tx, "di@example.com", members.no_password(), database).id
  if is_disabled {
    members.disable(edit tx, id, members.allowed_by_app(), database)
  }

  id
}

test "no reservation or move arranges a doorstep handover with a disabled account" {
  // Di's viewing is from 14:00 to 14:30, and Bo's is new, or was an hour after hers.
  (start, end, is_at_door) = each(
    ("13:00", "13:20", false),
    ("13:15", "13:45", true),
    ("14:30", "15:00", true),
    ("15:10", "15:40", false),
  )
  (is_disabled, is_move) = (each(false, true), each(false, true))
  var before = sample_state(), tx = saved_state.fake_tx("bo", Moment.epoch())
  dis = slot(add_account(edit tx, is_disabled), "14:00", "14:30")
  bos = slot("bo", "15:30", "16:00")
  set_day(edit before, "mill", if is_move { [copy dis, copy bos] } else { [copy dis] })
  var after = copy before
  wanted = Slot { ..bos, start: at(start), end: at(end) }
  set_day(edit after, "mill", [copy dis, wanted].sorted_by(it => it.start))
  if is_at_door { flag(edit after, dis.agent_id, dis.id) }
  saved_state.run_rules(before, after, edit tx)
  expect tx.broken_rule.map(error => "{error.text()}")
    == if is_disabled and is_at_door {
      some("no reservation or move arranges a doorstep handover with a disabled account")
    } else {
      none
    }
}

test "a viewing is given only to someone who can get there" {
  // Bo has to leave at 10:10, to get the key from Ann at 10:30. The manager is no exception.
  (bos, agent_id) = (slot("bo", "10:30", "11:00"), each("ann", "cy", "mo"))
  (now, purpose) = (each("10:09", "10:10", "10:29"), each(Purpose.viewing, Purpose.key_duty))
  var before = sample_state(), tx = saved_state.fake_tx("mo", moment_at(now, tuesday), manager)
  set_day(edit before, "mill", [copy anns, Slot { ..bos, purpose }])
  var after = copy before
  set_day(edit after, "mill", [copy anns, Slot { ..bos, purpose, agent_id }])
  flag(edit after, "ann", anns.id)
  for told in [Text("bo"), Text(agent_id)] { flag(edit after, told, bos.id) }
  saved_state.run_rules(before, after, edit tx)
  expect tx.broken_rule.map(error => "{error.text()}")
    == if now == "10:09" or agent_id == "ann" {
      none
    } else {
      some("a viewing is given only to someone who can get there")
    }
}

test "a day is planned with its home's travel time and wait" {
  other = each(Terms { ..terms, travel: 19 }, Terms { ..terms, longest_wait: 14 })
  rule = "a day is planned with its home's travel time and wait"
  expect broken_rule("bo", db => {
    db.key_days.put((tuesday, "quay"), KeyDay {
      terms: other,
      slots: [slot("bo", "14:00", "14:30")],
    })
  }) == rule

  expect broken_rule("ann", db => {
    db.key_days.put((tuesday, "mill"), KeyDay { terms: other, slots: [anns] })
  }) == rule
}

fn relist(edit db: State, change: fn(edit Listing)) {
  expect db.homes.update("mill", home => change(edit home.listing))
}

const listing_rule = "what's still to come fits its home's new listing"

test "a home's new travel time or wait has to reach the days that are still to come" {
  changed = each(Terms { ..terms, travel: 25 }, Terms { ..terms, longest_wait: 14 })
  is_replanned = each(false, true)
  expect broken_rule("mo", manager, db => {
    relist(edit db, listing => {
      listing.travel = changed.travel
      listing.longest_wait = changed.longest_wait
    })

    if is_replanned {
      db.key_days.put((tuesday, "mill"), KeyDay { terms: changed, slots: [anns] })
      if changed.travel != terms.travel { flag(edit db, "ann", anns.id) }
    }
  }) == if is_replanned { none } else { some(listing_rule) }
}

test "a day keeps its old travel time only if the key has left, or would have had to" {
  (travel, leaves) = each((5, "09:40"), (45, "09:15"))
  is_late = each(false, true)
  now = moment_at(leaves, tuesday) - if is_late { 0m } else { 1m }
  expect broken_rule("mo", manager, now, db => relist(edit db, it => it.travel = travel))
    == if is_late { none } else { some(listing_rule) }
}

test "a home's new hours have to hold the viewings that haven't started" {
  closed = each(none, some(hours(11, 18)), some(hours(8, 10)))
  has_started = each(false, true)
  now = moment_at(if has_started { "10:00" } else { "09:59" }, tuesday)
  expect broken_rule("mo", manager, now, db => relist(edit db, it => it.week[1] = closed))
    == if has_started { none } else { some(listing_rule) }
  expect broken_rule("mo", manager, now, db => relist(edit db, it => it.week[2] = closed)) is none
}

test "a home isn't removed while it has viewings to come" {
  expect broken_rule("mo", manager, db => db.homes.remove("quay")) is none
  expect broken_rule("mo", manager, db => db.homes.remove("mill")) == listing_rule
}

test "no agent is needed for two homes at once" {
  expect broken_rule("ann", db => set_day(edit db, "quay", [slot("ann", "11:10", "11:40")])) is none
  expect broken_rule("ann", db => set_day(edit db, "quay", [slot("ann", "11:05", "11:40")]))
    == "no agent is needed for two homes at once"
}

const past_rule = "no handover is redrawn, or added, once its time has come"

test "the key isn't recalled once it has left the office" {
  slots: List<Slot> = each([], [Slot { ..anns, start: at("10:05") }])
  expect broken_rule("ann", now: moment_at("09:39", tuesday), db => set_day(edit db, "mill", slots))
    is none
  expect broken_rule("ann", now: moment_at("09:40", tuesday), db => set_day(edit db, "mill", slots))
    == past_rule
}

test "only its own agent undoes a collection, and only a key duty's from the office" {
  // Ann's key duty is from the office at 09:40 to Bo's at 10:40, and he's back at 11:30.
  slots = [
    Slot { ..anns, purpose: :key_duty },
    Slot { ..slot("bo", "10:40", "11:10"), purpose: :key_duty },
  ]
  (user_id, now, kept, is_allowed) = each<(Str, Str, Int?, Bool)>(
    ("ann", "09:40", some(1), true),
    ("ann", "10:19", some(1), true),
    ("ann", "10:20", some(1), false),  // Bo's collection would be in the past.
    ("ann", "10:39", none, true),
    ("ann", "10:40", none, false),    // Hers is over.
    ("bo", "10:40", some(0), false),  // His began at the door.
    ("bo", "09:40", some(1), false),
    ("mo", "09:40", some(1), false),
  )
  var before = sample_state()
  var tx =
    saved_state.fake_tx(user_id, moment_at(now, tuesday), if user_id == "mo" { manager } else { 0 })
  set_day(edit before, "mill", slots)
  var after = copy before
  set_day(edit after, "mill", if kept is some(i) { [copy slots[i]] } else { [] })
  for duty in slots { flag(edit after, duty.agent_id, duty.id) }
  saved_state.run_rules(before, after, edit tx)
  expect tx.broken_rule.map(error => "{error.text()}")
    == if is_allowed { none } else { some(past_rule) }
}

test "the key's return isn't redrawn once it's back" {
  longer = [Slot { ..anns, end: at("11:00") }]
  expect broken_rule(
    "ann",
    now: moment_at("10:49", tuesday),
    db => set_day(edit db, "mill", longer),
  ) is none
  expect broken_rule(
    "ann",
    now: moment_at("10:50", tuesday),
    db => set_day(edit db, "mill", longer),
  ) == past_rule
}

test "nobody is told to fetch a key at a time that has passed" {
  slots = [slot("bo", "14:00", "14:30")]
  expect broken_rule("bo", now: moment_at("13:39", tuesday), db => set_day(edit db, "quay", slots))
    is none
  expect broken_rule(
    "bo",
    now: moment_at("13:40", tuesday) + each(0h, 24h),
    db => set_day(edit db, "quay", slots),
  ) == past_rule
}

test "a key that has been fetched isn't put down to someone else" {
  expect broken_rule("mo", manager, now: moment_at("09:40", tuesday), db => {
    set_day(edit db, "mill", [Slot { ..anns, agent_id: "bo" }])
    for agent_id in ["ann", "bo"] { flag(edit db, agent_id, anns.id) }
  }) == past_rule
}

test "a change of time zone skips or replays no handover" {
  // Ann has the key from 09:40 to 10:50, and Athens is two hours ahead of London.
  (zone, now, is_kept) = each(
    ("Europe/Athens", "07:39", true),
    ("Europe/Athens", "07:40", false),
    ("Europe/Athens", "10:49", false),
    ("Europe/Athens", "10:50", true),
    ("Pacific/Honolulu", "09:39", true),
    ("Pacific/Honolulu", "09:40", false),
  )
  expect broken_rule("mo", manager, moment_at(now, tuesday), db => db.time_zone = zone)
    == if is_kept { none } else { some("a change of time zone skips or replays no handover") }
}

test "an agent can't change another's buyer" {
  rule = "an agent can't change another's buyer"
  renamed = Buyer { ..buyer, name: "Ms Lund" }
  expect broken_rule("ann", db => set_buyer(edit db, anns.id, "ann", renamed)) is none
  expect broken_rule("bo", db => set_buyer(edit db, anns.id, each("ann", "bo"), renamed)) == rule
  expect broken_rule("bo", db => db.buyers.remove(anns.id)) == rule
  expect broken_rule("bo", db => set_buyer(edit db, "new", "ann")) == rule
}

const buyer_rule = "a buyer is saved for each viewing, under its agent, and for nothing else"

test "each viewing has a buyer" {
  expect broken_rule("ann", db => db.buyers.remove(anns.id)) == buyer_rule
  expect broken_rule("bo", db => {
    db.key_days.put((tuesday, "quay"), KeyDay { terms, slots: [slot("bo", "14:00", "14:30")] })
  }) == buyer_rule
}

test "a buyer's details go when their viewing is cancelled, and aren't saved without one" {
  left: List<Slot> = each([], [Slot { ..anns, purpose: :key_duty }])
  expect broken_rule("ann", db => {
    set_day(edit db, "mill", left)
    set_buyer(edit db, anns.id, "ann")
  }) == buyer_rule

  expect broken_rule("ann", db => db.key_days.remove((tuesday, "mill"))) == buyer_rule
  expect broken_rule("ann", db => set_buyer(edit db, "new", "ann")) == buyer_rule
}

test "a buyer goes to another agent with their viewing, and not without it" {
  expect broken_rule("mo", manager, db => set_buyer(edit db, anns.id, "bo")) == buyer_rule
  expect broken_rule("mo", manager, db => {
    set_day(edit db, "mill", [Slot { ..anns, agent_id: "bo" }])
    for agent_id in ["ann", "bo"] { flag(edit db, agent_id, anns.id) }
    set_buyer(edit db, anns.id, "ann")
  }) == buyer_rule
}

const flagged_rule = "anyone whose handover changes has it flagged"

test "anyone whose handover changes has it flagged, even if it was flagged already" {
  slots = [copy anns, slot("bo", "10:30", "11:00")]
  expect broken_rule("bo", db => set_day(edit db, "mill", slots)) == flagged_rule
  expect broken_rule("bo", db => {
    set_day(edit db, "mill", slots)
    flag(edit db, "ann", anns.id)
  }) is none
}

test "an agent's own viewing is flagged when they reserve another beside it" {
  slots = [copy anns, slot("ann", "10:30", "11:00")]
  expect broken_rule("ann", db => set_day(edit db, "mill", slots)) == flagged_rule
}

test "an agent's own viewing is flagged when they cancel another on its round" {
  (mills, quays) =
    (on_round(anns, "09:40", "11:25"), on_round(slot("ann", "10:35", "11:05"), "09:40", "11:25"))
  var before = sample_state(), tx = saved_state.fake_tx("ann", Moment.epoch())
  set_day(edit before, "mill", [mills])
  set_day(edit before, "quay", [quays])
  var after = copy before
  set_day(edit after, "mill", [anns])
  set_day(edit after, "quay", [])
  is_told = each(false, true)
  if is_told { flag(edit after, "ann", anns.id) }
  saved_state.run_rules(before, after, edit tx)
  expect tx.broken_rule.map(error => "{error.text()}")
    == if is_told { none } else { some(flagged_rule) }
}

test "both agents are flagged when a viewing is given away" {
  told = each("ann", "bo")
  expect broken_rule("mo", manager, db => {
    set_day(edit db, "mill", [Slot { ..anns, agent_id: "bo" }])
    flag(edit db, told, anns.id)
  }) == flagged_rule
}

const news_rule = "a flag is only written for a change, and keeps what was last known"

test "a flag isn't overwritten or added while its handover is as it was" {
  (user_id, role) = each(("bo", 0), ("mo", manager))
  (agent_id, viewing_id) = each(("ann", anns.id), ("ann", "another"), ("cy", anns.id))
  expect broken_rule(user_id, role, db => flag(edit db, agent_id, viewing_id)) == news_rule

  // The day changes, but not Ann's part in it.
  expect broken_rule(user_id, role, db => {
    set_day(edit db, "mill", [copy anns, slot(user_id, "14:00", "14:30")])
    flag(edit db, agent_id, viewing_id)
  }) == news_rule
}

test "a second change doesn't alter what an agent is shown to have last known" {
  expect broken_rule("bo", db => {
    day = KeyDay { terms, slots: [copy anns, slot("bo", "10:30", "11:00")] }
    set_day(edit db, "mill", day.slots)
    flag(edit db, "ann", anns.id)
    expect db.flags.update(("ann", anns.id), it => it.was = DatedDuty {
      date: tuesday,
      duty: day.duty(0),
    })
  }) == news_rule
}

test "nobody acknowledges a change for someone else" {
  expect broken_rule("ann", db => db.flags.remove(("ann", anns.id))) is none
  expect broken_rule("bo", each(0, manager), db => db.flags.remove(("ann", anns.id))) is not none
}

test "nobody sets someone else's phone number" {
  expect broken_rule("ann", db => db.phones.put("ann", "0111")) is none
  expect broken_rule("bo", each(0, manager), db => db.phones.put("ann", "0111")) is not none
}

test "a flag that the first release saved is about the day that it was raised on" {
  duty = KeyDay { terms, slots: [anns] }.duty(0)
  saved = FlagV1 {
    date: tuesday,
    home_id: "mill",
    was: duty,
    cause: "Bo cancelled.",
    revision: "1",
  }

  expect Flag.upgrade(saved) == Flag {
    date: tuesday,
    home_id: "mill",
    was: DatedDuty { date: tuesday, duty },
    cause: "Bo cancelled.",
    revision: "1",
  }
}
