// Ending a key duty early, because the key never left the office or has been brought back.
import calls
import server/backend { Tx, User }
import ../share/clock { span_text, time_text }
import ./access { Placed }
import ./account { name_of }
import ./flags
import ./office { OfficeTime }
import ./replanning
import ./state { State }

// A duty that's under way can't be moved or given away, so its id says all that was confirmed.
export mutation release(user: User, edit db: State, edit tx: Tx, id: Text) {
  require user.id == tx.user_id  // It always is, but this function's own proof has to be told.

  (placed, clock) = (access.viewing(db, user, id, :release), office.time_at(db, tx.now))
  if obstacle(placed, clock) is some(reason) { fail calls.invalid(reason) }

  day = replanning.release(placed.day, placed.position, clock.on(placed.date)) catch missed {
    who = if missed.agent_id == user.id { "You" } else { name_of(db, missed.agent_id) }
    fail calls.invalid(
      "It's too late for that. {who} would have had to collect the key from the office at {time_text(missed.at)}, so your key duty stands."
    )
  }

  duty = span_text(placed.slot().start, placed.slot().end)
  cause = "{name_of(db, user.id)} ended their {duty} key duty, as the key is at the office."
  flags.save_day(edit db, edit tx, (placed.date, placed.home_id), day, id, cause)
  db.flags.remove((user.id, id))
}

pub fn obstacle(placed: Placed, clock: OfficeTime) -> Str? {
  (duty, now) = (placed.day.duty(placed.position), clock.on(placed.date))
  if duty.slot.purpose is :viewing { return "That viewing hasn't been cancelled." }
  if duty.collect.agent_id is not none { return "That key duty doesn't begin at the office." }
  if now < duty.collect.at { return "That key duty isn't under way yet." }
  if duty.give.at <= now { return "That key duty is over." }
  none
}
