// Fits a home's viewings to its listing, after a manager has changed that.
import calls
import server/backend { Tx }
import ../share/clock { date_text }
import ./account { name_of }
import ./buyer_rules { are_buyers_in_place }
import ./fairness
import ./flags
import ./key_day { Terms }
import ./office
import ./outings { are_agents_free }
import ./planner { Planner }
import ./state { State }

pub fn refit_viewings(edit db: State, edit tx: Tx, home_id: Str, old_terms: Terms) {
  claim fairness.is_fair(old db, db, old tx)
  claim if succeeds {
    fairness.are_days_fitted(old db, db, home_id, old_terms, tx.now)
  }

  claim if succeeds and are_agents_free(old db) { are_agents_free(db) }
  claim if succeeds and are_buyers_in_place(old db) { are_buyers_in_place(db) }

  clock = office.time_at(db, tx.now)
  keys = db.key_days.all().from(clock.date).keys()
  for done, key in keys {
    invariant fairness.is_fair(old db, db, old tx)
    invariant if are_agents_free(old db) { are_agents_free(db) }
    invariant if are_buyers_in_place(old db) { are_buyers_in_place(db) }
    invariant every i in 0..done {
      keys[i].1 != home_id or fairness.is_fitted(db, keys[i], old_terms, clock.on(keys[i].0))
    }

    invariant every i in done..keys.size {
      db.key_days.row(keys[i]) == (old db).key_days.row(keys[i])
    }

    if key.1 != home_id { continue }
    planner = Planner(db, tx.user_id, home_id, key.0, tx.now)
    day = planner.refitted(db, old_terms) catch refusal {
      fail calls.invalid("That doesn't suit {date_text(key.0)}. {refusal.message}")
    }

    cause = "{name_of(db, tx.user_id)} set the travel time to {day.terms.travel} minutes."
    spec between = db
    flags.save_day(edit db, edit tx, key, day, none, cause)
    proof fairness.steps_add_up(old db, between, db, old tx)
  }
}
