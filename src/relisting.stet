// Fits a home's viewings to its listing, after a manager has changed that.
import calls { CallError }
import time
import server/backend { Tx }
import ../share/clock { date_text }
import ../share/instructions { Round }
import ./access
import ./account { name_of }
import ./buyer_rules { are_buyers_in_place }
import ./fairness
import ./flags
import ./key_day { Terms }
import ./office { OfficeTime }
import ./outings { are_agents_free }
import ./planner { Planner }
import ./roles { Role }
import ./round_planner
import ./round_times { TimedStop }
import ./state { DayKey, State }

pub fn refit_viewings(edit db: State, edit tx: Tx, home_id: Str, old_terms: Terms) {
  require tx.role >= Role.manager.rank()
  claim fairness.is_fair(old db, db, old tx)
  claim if succeeds {
    fairness.are_days_fitted(old db, db, home_id, old_terms, tx.now)
  }

  claim if succeeds and are_agents_free(old db) { are_agents_free(db) }
  claim if succeeds and are_buyers_in_place(old db) { are_buyers_in_place(db) }

  clock = office.time_at(db, tx.now)
  keys = db.key_days.all().from(clock.date).keys()
  retimed = retimed_rounds(db, keys.filter(key => key.1 == home_id), old_terms, clock)
  listing = access.home(db, home_id).listing
  for done, key in keys {
    invariant fairness.is_fair(old db, db, old tx)
    invariant if are_agents_free(old db) { are_agents_free(db) }
    invariant if are_buyers_in_place(old db) { are_buyers_in_place(db) }
    invariant every i in 0..done {
      keys[i].1 != home_id or fairness.is_fitted(db, keys[i], old_terms, clock.on(keys[i].0))
    }

    invariant every i in done..keys.size {
      db.key_days.row(keys[i]) == (old db).key_days.row(keys[i])
    }

    is_edited = key.1 == home_id
    if not is_edited and not retimed.has(key) { continue }
    (planner, rounds) = (Planner(db, tx.user_id, key.1, key.0, tx.now), retimed.get(key) else [])
    day = (if is_edited {
      planner.refitted(db, old_terms, rounds)
    } else {
      planner.replanned(db, planner.day.terms, rounds)
    }) catch refusal {
      fail unsuitable(key.0, refusal)
    }

    whose = if is_edited { "the" } else { "{listing.address}'s" }
    cause = "{name_of(db, tx.user_id)} set {whose} travel time to {listing.travel} minutes."
    spec between = db
    proof fairness.retiming_is_allowed(db, tx, key, planner.day, day, rounds)
    flags.save_day(edit db, edit tx, key, day, none, cause)
    proof buyer_rules.retiming_keeps_buyers(between, db, key, planner.day, day, rounds)
    proof fairness.steps_add_up(old db, between, db, old tx)
  }
}

// The new times of each round that's on one of the edited home's days, under each day that it's on.
// A day can have several, and gets them all at once.
fn retimed_rounds(
  db: State,
  keys: [DayKey],
  old_terms: Terms,
  clock: OfficeTime,
) -> Map<DayKey, List<Round>> {
  var retimed = Map<DayKey, List<Round>>()
  for (date, home_id) in keys {
    day = db.key_days.get((date, home_id)) else panic("it has just been listed")
    terms = access.home(db, home_id).terms()
    if not planner.takes_new_terms(day, terms, old_terms, clock.on(date)) { continue }
    for was in day.slots.filter_map(slot => slot.round) {
      viewings = access.round(db, was.id)
      stops = viewings.map(viewing => if viewing.home_id == home_id {
        TimedStop { ..viewing.timed_stop(), travel: terms.travel }
      } else {
        viewing.timed_stop()
      })

      round_planner.check_drives(
        stops,
        viewings.map(viewing => access.home(db, viewing.home_id).listing.address),
      ) catch refusal {
        fail unsuitable(date, refusal)
      }

      round = round_times.round_for(was.id, stops)
      if round == was { continue }
      for viewing in viewings {
        retimed.get_or_insert((date, viewing.home_id), []).push(round)
      }
    }
  }

  retimed
}

fn unsuitable(date: time.Date, refusal: CallError) -> CallError {
  calls.invalid("That doesn't suit {date_text(date)}. {refusal.message}")
}
