// Cancelling a viewing, which redraws its neighbours' instructions, or the rest of its round's.
import calls { Seen }
import time
import server/backend { Now, Tx, User }
import ../share/clock { span_text }
import ./access { Placed }
import ./account { name_of }
import ./flags
import ./key_day { KeyDay }
import ./office { OfficeTime }
import ./planner { Planner }
import ./replanning
import ./round_times
import ./state { State }

// What an agent agrees to when they cancel. Whether they'd be left with the key is part of it.
pub data Cancellation { id: Text, date: time.Date, start: Int, end: Int, leaves_key_duty: Bool }

// What cancelling would mean just now, or none if the user can't cancel this viewing.
export query offer(user: User, db: State, now: Now, id: Text) -> Cancellation? {
  offer_for(user, access.viewing(db, user, id, :read), office.time_at(db, now))
}

fn offer_for(user: User, placed: Placed, clock: OfficeTime) -> Cancellation? {
  if access.viewing_refusal(user, placed.slot(), :cancel) is not none { return none }
  if obstacle(placed, clock) is not none { return none }
  describe(placed, without(placed, clock))
}

export mutation cancel(user: User, edit db: State, edit tx: Tx, seen: Seen<Cancellation>) {
  require user.id == tx.user_id  // It always is, but this function's own proof has to be told.

  id = seen.value.id
  (placed, clock) = (access.viewing(db, user, id, :cancel), office.time_at(db, tx.now))
  if obstacle(placed, clock) is some(reason) { fail calls.invalid(reason) }

  cancellation = describe(placed, without(placed, clock))
  seen.check_unchanged(
    cancellation,
    message: "This viewing, or what happens to its key, has changed. Have another look before you cancel.",
  )

  save_cancellation(edit db, edit tx, user, id)
  if placed.slot().round is some(round) and clock.on(placed.date) < round.leaves {
    span = span_text(cancellation.start, cancellation.end)
    address = access.home(db, placed.home_id).listing.address
    shorten_round(
      edit db,
      edit tx,
      user,
      round.id,
      "{name_of(db, user.id)} cancelled {span} at {address}.",
    )
  }

  if not cancellation.leaves_key_duty { db.flags.remove((user.id, id)) }
}

// The viewings that haven't started, on the round that has the viewing or key duty with this id.
pub data RoundCancellation { id: Text, viewings: List<Cancellation> }

// None if the user has nothing to cancel on that round, or it isn't on one.
export query round_offer(user: User, db: State, now: Now, id: Text) -> RoundCancellation? {
  round_offer_for(db, user, access.viewing(db, user, id, :read), office.time_at(db, now))
}

fn round_offer_for(db: State, user: User, placed: Placed, clock: OfficeTime) -> RoundCancellation? {
  round = try placed.slot().round
  viewings = access.round(db, round.id).filter_map(stop => offer_for(user, stop, clock))
  if viewings.is_empty() { none } else { RoundCancellation { id: placed.slot().id, viewings } }
}

// There's nothing to redraw, since either the round has left or none of it remains.
export mutation cancel_round(
  user: User,
  edit db: State,
  edit tx: Tx,
  seen: Seen<RoundCancellation>,
) {
  require user.id == tx.user_id

  placed = access.viewing(db, user, seen.value.id, :cancel)
  offered = round_offer_for(db, user, placed, office.time_at(db, tx.now))
    else fail calls.invalid("That viewing isn't on a round that has any still to cancel.")
  seen.check_unchanged(
    offered,
    message: "This round, or what happens to its keys, has changed. Have another look before you cancel.",
  )

  for viewing in offered.viewings { save_cancellation(edit db, edit tx, user, viewing.id) }
  for viewing in offered.viewings {
    if not viewing.leaves_key_duty { db.flags.remove((user.id, viewing.id)) }
  }
}

fn save_cancellation(edit db: State, edit tx: Tx, user: User, id: Str) {
  placed = access.viewing(db, user, id, :cancel)
  day = without(placed, office.time_at(db, tx.now))
  cause = "{name_of(db, user.id)} cancelled {span_text(placed.slot().start, placed.slot().end)}."
  flags.save_day(edit db, edit tx, (placed.date, placed.home_id), day, id, cause)
  db.buyers.remove(id)
}

// Works out a round's leaving and return from what remains of it.
fn shorten_round(edit db: State, edit tx: Tx, user: User, round_id: Str, cause: Str) {
  stops = access.round(db, round_id)
  round = if stops.size > 1 {
    some(round_times.round_for(round_id, stops.map(it => it.door())))
  } else {
    none
  }

  for stop in stops {
    placed = access.viewing(db, user, stop.slot().id, :cancel)
    day = Planner(db, user.id, placed.home_id, placed.date, tx.now)
      .with_shorter_round(db, placed.position, round)
    flags.save_day(edit db, edit tx, (placed.date, placed.home_id), day, none, cause)
  }
}

fn obstacle(placed: Placed, clock: OfficeTime) -> Str? {
  if placed.slot().purpose is :key_duty { return "That viewing has already been cancelled." }
  if placed.slot().start <= clock.on(placed.date) { return "That viewing has already started." }
  none
}

fn without(placed: Placed, clock: OfficeTime) -> KeyDay {
  replanning.cancel(placed.day, placed.position, clock.on(placed.date))
}

fn describe(placed: Placed, day_after: KeyDay) -> Cancellation {
  slot = placed.slot()
  Cancellation {
    id: slot.id,
    date: placed.date,
    start: slot.start,
    end: slot.end,
    leaves_key_duty: day_after.position(slot.id) is not none,
  }
}
