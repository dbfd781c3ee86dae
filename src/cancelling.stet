// Cancelling a viewing, which redraws its neighbours' instructions.
import calls { Seen }
import time
import server/backend { Now, Tx, User }
import ../share/clock { span_text }
import ./access { Placed }
import ./account { name_of }
import ./flags
import ./key_day { KeyDay }
import ./office { OfficeTime }
import ./replanning
import ./state { State }

// What an agent agrees to when they cancel. Whether they'd be left with the key is part of it.
pub data Cancellation { id: Text, date: time.Date, start: Int, end: Int, leaves_key_duty: Bool }

// What cancelling would mean just now, or none if the user can't cancel this viewing.
export query offer(user: User, db: State, now: Now, id: Text) -> Cancellation? {
  (placed, clock) = (access.viewing(db, user, id, :read), office.time_at(db, now))
  if access.viewing_refusal(user, placed.slot(), :cancel) is not none { return none }
  if obstacle(placed, clock) is not none { return none }
  describe(placed, without(placed, clock))
}

export mutation cancel(user: User, edit db: State, edit tx: Tx, seen: Seen<Cancellation>) {
  require user.id == tx.user_id  // It always is, but this function's own proof has to be told.

  id = seen.value.id
  (placed, clock) = (access.viewing(db, user, id, :cancel), office.time_at(db, tx.now))
  if obstacle(placed, clock) is some(reason) { fail calls.invalid(reason) }

  day = without(placed, clock)
  cancellation = describe(placed, day)
  seen.check_unchanged(
    cancellation,
    message: "This viewing, or what happens to its key, has changed. Have another look before you cancel.",
  )

  cause = "{name_of(db, user.id)} cancelled {span_text(cancellation.start, cancellation.end)}."
  flags.save_day(edit db, edit tx, (placed.date, placed.home_id), day, id, cause)
  db.buyers.remove(id)
  if not cancellation.leaves_key_duty { db.flags.remove((user.id, id)) }
}

fn obstacle(placed: Placed, clock: OfficeTime) -> Str? {
  if placed.slot().purpose is :key_duty { return "That viewing has already been cancelled." }
  if placed.slot().start <= clock.on(placed.date) { return "That viewing has already started." }
  none
}

fn without(placed: Placed, clock: OfficeTime) -> KeyDay {
  replanning.cancel(placed.day, placed.position, clock.on(placed.date))
}

fn describe(placed: Placed, day_after: KeyDay) -> Cancellation {
  slot = placed.slot()
  Cancellation {
    id: slot.id,
    date: placed.date,
    start: slot.start,
    end: slot.end,
    leaves_key_duty: day_after.position(slot.id) is not none,
  }
}
