// Fits a home's viewings to its listing, after a manager has changed that.
import calls
import server/backend { Tx }
import ../share/clock { date_text }
import ./account { name_of }
import ./flags
import ./office
import ./planner { Planner }
import ./state { State }

pub fn refit_viewings(edit db: State, edit tx: Tx, home_id: Str) {
  today = office.time_at(db, tx.now).date
  for key in db.key_days.all().from(today).keys() {
    if key.1 != home_id { continue }
    planner = Planner(db, tx.user_id, home_id, key.0, tx.now)
    day = planner.refitted(db) catch refusal {
      fail calls.invalid("That doesn't suit {date_text(key.0)}. {refusal.message}")
    }

    cause = "{name_of(db, tx.user_id)} set the travel time to {day.terms.travel} minutes."
    flags.save_day(edit db, edit tx, key, day, "", cause)
  }
}
