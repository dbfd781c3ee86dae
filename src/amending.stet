// Changing a viewing that's already reserved: its time, its agent or its buyer's details. One
// that's on a round changes with the rest of it, and any of their ids stands for them all.
import calls { Edit, Seen }
import time
import server/backend { Now, Tx, User }
import server/private_rows { Private }
import ../share/booking { Appointment, Buyer, Start }
import ../share/clock { date_text, span_text }
import ../share/instructions { Round }
import ./access { Placed, ViewingAction }
import ./account { name_of }
import ./buyer_rules
import ./diary_rules { slots_of }
import ./fairness
import ./flags
import ./key_day { Slot }
import ./office { OfficeTime }
import ./planner { Planner }
import ./releasing
import ./round_planner { RoundPlanner }
import ./round_steps { is_partway, is_sound, is_step, keeps_the_diary }
import ./state { SavedBuyer, State }
import ./takers

// Once it's too late to come from the office, a viewing can only be given to `only_agent_id`, who
// has the key at its door.
pub data Allowed {
  may_move: Bool,
  may_reassign: Bool,
  only_agent_id: Text?,
  may_edit_buyer: Bool,
  may_release: Bool,
}

export query allowed(user: User, db: State, now: Now, id: Text) -> Allowed {
  (placed, clock) = (access.viewing(db, user, id, :read), office.time_at(db, now))
  in_time = takers.in_time(placed.day, placed.position, clock.on(placed.date))
  Allowed {
    may_move: may(user, placed, :move) and obstacle(placed, :move, clock) is none,
    may_reassign: may(user, placed, :reassign) and takers.has_time_to_give_away(placed, clock),
    only_agent_id: if in_time is :only(agent_id) { agent_id } else { none },
    may_edit_buyer: may(user, placed, :edit_buyer) and obstacle(placed, :edit_buyer, clock) is none,
    may_release: may(user, placed, :release) and releasing.obstacle(placed, clock) is none,
  }
}

fn may(user: User, placed: Placed, action: ViewingAction) -> Bool {
  access.viewing_refusal(user, placed.slot(), action) is none
}

// Cancelling and releasing have obstacles of their own, in their own files.
pub type Amendment = ViewingAction where it is :move | :reassign | :edit_buyer

fn obstacle(placed: Placed, action: Amendment, clock: OfficeTime) -> Str? {
  obstacles(
    action,
    is_key_duty: placed.slot().purpose is :key_duty,
    is_under_way: placed.day.is_under_way(placed.position, clock.on(placed.date)),
  )
}

table obstacles(action: Amendment, is_key_duty: Bool, is_under_way: Bool) -> Str? {
  :move or :edit_buyer | true | _    => "That viewing has been cancelled."
  :move or :reassign   | _    | true => "It's too late for that, as the key has already left the office."
  _                    | _    | _    => none
}

// Returns the viewing, if the user may do this to it now.
pub fn amendable(db: State, user: User, id: Str, action: Amendment, now: Moment) -> Placed {
  claim if succeeds { access.is_only_place(db, id, result) }
  claim if succeeds and action is :move | :edit_buyer {
    result.slot().agent_id == user.id and result.slot().purpose is :viewing
  }

  claim if succeeds and action is :reassign { access.is_manager(user) }

  placed = access.viewing(db, user, id, action)
  if obstacle(placed, action, office.time_at(db, now)) is some(reason) {
    fail calls.invalid(reason)
  }

  placed
}

pub fn check_stands_alone(placed: Placed) {
  claim succeeds == (placed.slot().round is none)

  if placed.slot().round is not none {
    fail calls.invalid("That viewing is on a round, which can only be moved or given away whole.")
  }
}

pub fn round_of(placed: Placed) -> Round {
  placed.slot().round else fail calls.invalid("That viewing isn't on a round.")
}

export mutation move(user: User, edit db: State, edit tx: Tx, id: Text, wanted: Appointment) {
  require user.id == tx.user_id  // It always is, but this function's own proof has to be told.
  claim if succeeds {
    fairness.is_fair_once_cleared(old db, db, old tx) and keeps_the_diary(old db, db, old tx)
  }

  placed = amendable(db, user, id, :move, tx.now)
  check_stands_alone(placed)
  save_move(edit db, edit tx, id, placed, wanted, none)
  if is_elsewhen(placed, wanted) { db.flags.remove((user.id, id)) }  // It was about the old time.
}

fn is_elsewhen(placed: Placed, wanted: Appointment) -> Bool {
  slot = placed.slot()
  wanted.date != placed.date or wanted.start != slot.start or wanted.end() != slot.end
}

// `start` is the first viewing's. If any is refused, the change fails and none is moved.
export mutation move_round(
  user: User,
  edit db: State,
  edit tx: Tx,
  id: Text,
  date: time.Date,
  start: Start,
) {
  require user.id == tx.user_id
  claim if succeeds {
    fairness.is_fair_once_cleared(old db, db, old tx) and keeps_the_diary(old db, db, old tx)
  }

  round_id = round_of(amendable(db, user, id, :move, tx.now)).id
  viewings = access.round(db, round_id)
  stops = round_planner.stops_of(viewings)
  round = RoundPlanner(db, user.id, round_id, stops, date, tx.now).starting_at(start)
  if date == viewings[0].date and start == viewings[0].slot().start { return }

  for done, viewing in viewings {
    invariant is_partway(old db, db, old tx, viewings, done)
    invariant every it in viewings {
      round_steps.has_same_flag(old db, db, (user.id, it.slot().id))
    }

    spec between = db
    placed = amendable(db, user, viewing.slot().id, :move, tx.now)
    save_move(
      edit db,
      edit tx,
      viewing.slot().id,
      placed,
      stops[done].appointment(date, start),
      round,
    )
    proof round_steps.next_viewing(old db, between, db, old tx, viewings, done)
  }

  flags.clear_own(edit db.flags, user.id, viewings.map(viewing => viewing.slot().id))
}

fn save_move(
  edit db: State,
  edit tx: Tx,
  id: Str,
  placed: Placed,
  wanted: Appointment,
  round: Round?,
) {
  require round == placed.slot().round or is_elsewhen(placed, wanted)
  proved require access.is_only_place(db, id, placed) and placed.slot().agent_id == tx.user_id
  proved require placed.slot().purpose is :viewing
  claim if succeeds { is_step(old db, db, old tx, placed.home_id, id) }
  claim if succeeds { round_steps.has_same_flag(old db, db, (tx.user_id, id)) }

  (slot, home_id) = (placed.slot(), placed.home_id)
  was = "{date_text(placed.date)} {span_text(slot.start, slot.end)}"
  cause = "{name_of(db, tx.user_id)} moved {was} to {date_text(wanted.date)} {wanted.span_text()}."

  if wanted.date != placed.date {
    left = Planner(db, tx.user_id, home_id, placed.date, tx.now).without_viewing(db, id)
    flags.save_day(edit db, edit tx, (placed.date, home_id), left, id, cause)
  }

  // The only slot with this id that the new day can have is the one that's moving.
  spec between = db
  spec target = slots_of(db.key_days.row((wanted.date, home_id)))
  prove every other in target { other.id != id or other == slot }
  day = Planner(db, tx.user_id, home_id, wanted.date, tx.now)
    .with_viewing(db, tx.members, id, wanted, round: round)
  prove every other in day.slots { other.agent_id == tx.user_id or target.has(other) }
  prove every other in target {
    other.agent_id == tx.user_id or other.purpose is :key_duty or day.slots.has(other)
  }

  flags.save_day(edit db, edit tx, (wanted.date, home_id), day, id, cause)
  proof fairness.steps_add_up(old db, between, db, old tx)
  spec moved = Slot { ..slot, start: wanted.start, end: wanted.end(), round }
  proof buyer_rules.one_slot_changes(old db, db, moved, (wanted.date, home_id))
}

// The viewing as the manager saw it when they chose someone for it.
pub data Assignment { id: Text, agent_id: Text, date: time.Date, start: Int, end: Int }

export mutation reassign(
  user: User,
  edit db: State,
  edit tx: Tx,
  seen: Seen<Assignment>,
  agent_id: Text,
) {
  require user.id == tx.user_id and user.role == tx.role
  claim if succeeds { is_sound(old db, db, old tx) }

  placed = amendable(db, user, seen.value.id, :reassign, tx.now)
  check_stands_alone(placed)
  seen.check_unchanged(assignment_of(placed))
  save_reassignment(edit db, edit tx, user, placed, agent_id)
}

// The manager has seen each of the round's viewings. If any is refused, none is given away.
export mutation reassign_round(
  user: User,
  edit db: State,
  edit tx: Tx,
  id: Text,
  seen: Seen<List<Assignment>>,
  agent_id: Text,
) {
  require user.id == tx.user_id and user.role == tx.role
  claim if succeeds { is_sound(old db, db, old tx) }

  viewings = access.round(db, round_of(amendable(db, user, id, :reassign, tx.now)).id)
  seen.check_unchanged(viewings.map(assignment_of))
  for done, viewing in viewings {
    invariant is_partway(old db, db, old tx, viewings, done)

    spec between = db
    placed = amendable(db, user, viewing.slot().id, :reassign, tx.now)
    save_reassignment(edit db, edit tx, user, placed, agent_id)
    proof round_steps.next_viewing(old db, between, db, old tx, viewings, done)
  }
}

fn assignment_of(placed: Placed) -> Assignment {
  Slot { id, agent_id, start, end, .. } = placed.slot()
  Assignment { id, agent_id, date: placed.date, start, end }
}

fn save_reassignment(edit db: State, edit tx: Tx, user: User, placed: Placed, agent_id: Str) {
  proved require user.id == tx.user_id and user.role == tx.role and access.is_manager(user)
  proved require access.is_only_place(db, placed.slot().id, placed)
  claim if succeeds {
    is_step(old db, db, old tx, placed.home_id, placed.slot().id)
  }

  (slot, id, date) = (placed.slot(), placed.slot().id, placed.date)
  if not (tx.members.get(agent_id) is some(member) and not member.disabled and not member.invited) {
    fail calls.invalid("Choose someone who can sign in.", field: "agent_id")
  }

  spec key = (date, placed.home_id)
  day = Planner(db, user.id, placed.home_id, date, tx.now).with_agent(db, id, agent_id)
  given =
    "{name_of(db, slot.agent_id)}'s {span_text(slot.start, slot.end)} to {name_of(db, agent_id)}"
  flags.save_day(
    edit db,
    edit tx,
    (date, placed.home_id),
    day,
    id,
    "{name_of(db, user.id)} gave {given}.",
  )
  if access.buyer(db, user, id) is some(details) {
    db.buyers.put(id, Private(agent_id, SavedBuyer { details }))
  }

  prove slot.purpose is :viewing or not buyer_rules.is_viewing(old db, id)
  proof buyer_rules.one_slot_changes(old db, db, Slot { ..slot, agent_id }, key)
}

// A round's viewings all have the same buyer.
export mutation update_buyer(
  user: User,
  edit db: State,
  edit tx: Tx,
  id: Text,
  change: Edit<Buyer>,
) -> Buyer {
  placed = amendable(db, user, id, :edit_buyer, tx.now)
  details = change.over(access.buyer(db, user, id) else panic("each viewing has a buyer"))
  for viewing in access.whole_trip(db, placed) {
    slot = viewing.slot()
    if slot.purpose is :key_duty { continue }
    _ = amendable(db, user, slot.id, :edit_buyer, tx.now)
    db.buyers.put(slot.id, Private(user.id, SavedBuyer { details }))
  }

  details
}
