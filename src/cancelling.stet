// Cancelling a viewing, which redraws its neighbours' instructions, or the rest of its round's.
import calls { Seen }
import time
import server/backend { Now, Tx, User }
import ../share/clock { span_text }
import ../share/instructions { Round }
import ./access { Placed }
import ./account { name_of }
import ./buyer_rules
import ./fairness
import ./flags
import ./key_day { KeyDay, Slot }
import ./office { OfficeTime }
import ./planner { Planner }
import ./replanning
import ./round_steps { is_partway }
import ./round_times
import ./soundness { has_same_flag, is_sound, is_sound_once_cleared, is_step }
import ./state { State }

// What an agent agrees to when they cancel. Whether they'd be left with the key is part of it.
pub data Cancellation { id: Text, date: time.Date, start: Int, end: Int, leaves_key_duty: Bool }

// What cancelling would mean just now, or none if the user can't cancel this viewing.
export query offer(user: User, db: State, now: Now, id: Text) -> Cancellation? {
  offer_for(user, access.viewing(db, user, id, :read), office.time_at(db, now))
}

fn offer_for(user: User, placed: Placed, clock: OfficeTime) -> Cancellation? {
  if access.viewing_refusal(user, placed.slot(), :cancel) is not none { return none }
  if obstacle(placed, clock) is not none { return none }
  describe(placed, without(placed, clock))
}

export mutation cancel(user: User, edit db: State, edit tx: Tx, seen: Seen<Cancellation>) {
  require user.id == tx.user_id  // It always is, but this function's own proof has to be told.
  claim if succeeds { is_sound_once_cleared(old db, db, old tx) }

  id = seen.value.id
  (placed, clock) = (access.viewing(db, user, id, :cancel), office.time_at(db, tx.now))
  if obstacle(placed, clock) is some(reason) { fail calls.invalid(reason) }

  seen.check_unchanged(
    describe(placed, without(placed, clock)),
    message: "This viewing, or what happens to its key, has changed. Have another look before you cancel.",
  )

  save_cancellation(edit db, edit tx, placed)
  if placed.slot().round is some(round) and clock.on(placed.date) < round.leaves {
    spec between = db
    shorten_round(edit db, edit tx, user, round.id, placed)
    proof fairness.steps_add_up(old db, between, db, old tx)
  }

  spec saved = db
  gone = no_longer_in_diary(db, [placed])
  flags.clear_own(edit db.flags, user.id, gone)
  proof soundness.clearing_is_fair(old db, saved, db, old tx, gone)
}

// The viewings that haven't started, on the round that has the viewing or key duty with this id.
pub data RoundCancellation { id: Text, viewings: List<Cancellation> }

// None if the user has nothing to cancel on that round, or it isn't on one.
export query round_offer(user: User, db: State, now: Now, id: Text) -> RoundCancellation? {
  round_offer_for(db, user, access.viewing(db, user, id, :read), office.time_at(db, now))
}

fn round_offer_for(db: State, user: User, placed: Placed, clock: OfficeTime) -> RoundCancellation? {
  round = try placed.slot().round
  viewings = access.round(db, round.id).filter_map(viewing => offer_for(user, viewing, clock))
  if viewings.is_empty() { none } else { RoundCancellation { id: placed.slot().id, viewings } }
}

// There's nothing to redraw, since either the round has left or none of it remains.
export mutation cancel_round(
  user: User,
  edit db: State,
  edit tx: Tx,
  seen: Seen<RoundCancellation>,
) {
  require user.id == tx.user_id
  claim if succeeds { is_sound_once_cleared(old db, db, old tx) }

  placed = access.viewing(db, user, seen.value.id, :cancel)
  offered = round_offer_for(db, user, placed, office.time_at(db, tx.now))
    else fail calls.invalid("That viewing isn't on a round that has any still to cancel.")
  seen.check_unchanged(
    offered,
    message: "This round, or what happens to its keys, has changed. Have another look before you cancel.",
  )

  cancelled = offered.viewings.map(viewing => access.viewing(db, user, viewing.id, :cancel))
  if not access.are_at_different_homes(cancelled) { panic("no round goes to a home twice") }
  for done, viewing in cancelled {
    invariant is_partway(old db, db, old tx, cancelled, done)
    invariant every it in cancelled { has_same_flag(old db, db, (user.id, it.slot().id)) }

    spec between = db
    save_cancellation(edit db, edit tx, access.viewing(db, user, viewing.slot().id, :cancel))
    proof round_steps.next_viewing(old db, between, db, old tx, cancelled, done)
  }

  spec saved = db
  gone = no_longer_in_diary(db, cancelled)
  flags.clear_own(edit db.flags, user.id, gone)
  proof soundness.clearing_is_fair(old db, saved, db, old tx, gone)
}

// The ids of those that left no key duty. An agent's flag on a key duty stays.
fn no_longer_in_diary(db: State, cancelled: [Placed]) -> List<Text> {
  cancelled.map(viewing => viewing.slot().id).filter(id => access.find_viewing(db, id) is none)
}

fn save_cancellation(edit db: State, edit tx: Tx, placed: Placed) {
  require placed.slot().purpose is :viewing

  spec id = placed.slot().id
  proved require access.is_only_place(db, id, placed) and placed.slot().agent_id == tx.user_id
  claim is_step(old db, db, old tx, placed.home_id, id)
    and has_same_flag(old db, db, (tx.user_id, id))

  (slot, day) = (placed.slot(), without(placed, office.time_at(db, tx.now)))
  cause = "{name_of(db, tx.user_id)} cancelled {span_text(slot.start, slot.end)}."
  flags.save_day(edit db, edit tx, (placed.date, placed.home_id), day, slot.id, cause)
  db.buyers.remove(slot.id)
  proof buyer_rules.one_slot_changes(
    old db,
    db,
    Slot { ..slot, purpose: :key_duty },
    (placed.date, placed.home_id),
  )
}

// Works out the leaving and return afresh, for a round that has lost a viewing and hasn't left. One
// viewing alone is no round.
fn shorten_round(edit db: State, edit tx: Tx, user: User, round_id: Str, cancelled: Placed) {
  proved require user.id == tx.user_id and round_steps.is_at_no_other_home(db, cancelled)
  claim if succeeds {
    is_sound(old db, db, old tx) and round_steps.leaves_alone(old db, db, user.id, cancelled)
  }

  rest = access.round(db, round_id).filter(viewing => viewing.home_id != cancelled.home_id)
  if not access.are_at_different_homes(rest) { panic("no round goes to a home twice") }
  round = if rest.size > 1 {
    some(round_times.round_for(round_id, rest.map(viewing => viewing.timed_stop())))
  } else {
    none
  }

  for done, viewing in rest {
    invariant is_partway(old db, db, old tx, rest, done)
    invariant round_steps.leaves_alone(old db, db, user.id, cancelled)

    spec between = db
    placed = access.viewing(db, user, viewing.slot().id, :cancel)
    save_shorter_round(edit db, edit tx, placed, round, cancelled)
    proof round_steps.next_viewing(old db, between, db, old tx, rest, done)
  }
}

fn save_shorter_round(
  edit db: State,
  edit tx: Tx,
  placed: Placed,
  round: Round?,
  cancelled: Placed,
) {
  spec id = placed.slot().id
  proved require access.is_only_place(db, id, placed) and placed.slot().agent_id == tx.user_id
  claim if succeeds { is_step(old db, db, old tx, placed.home_id, id) }

  day = Planner(db, tx.user_id, placed.home_id, placed.date, tx.now)
    .with_shorter_round(db, placed.position, round)
  span = span_text(cancelled.slot().start, cancelled.slot().end)
  cause = "{name_of(db, tx.user_id)} cancelled {span} at {access.home(db, cancelled.home_id).listing.address}."
  flags.save_day(edit db, edit tx, (placed.date, placed.home_id), day, none, cause)
  proof buyer_rules.one_slot_changes(
    old db,
    db,
    Slot { ..placed.slot(), round },
    (placed.date, placed.home_id),
  )
}

fn obstacle(placed: Placed, clock: OfficeTime) -> Str? {
  if placed.slot().purpose is :key_duty { return "That viewing has already been cancelled." }
  if placed.slot().start <= clock.on(placed.date) { return "That viewing has already started." }
  none
}

fn without(placed: Placed, clock: OfficeTime) -> KeyDay {
  replanning.cancel(placed.day, placed.position, clock.on(placed.date))
}

fn describe(placed: Placed, day_after: KeyDay) -> Cancellation {
  slot = placed.slot()
  Cancellation {
    id: slot.id,
    date: placed.date,
    start: slot.start,
    end: slot.end,
    leaves_key_duty: day_after.position(slot.id) is not none,
  }
}
