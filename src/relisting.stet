// Fits a home's viewings to its listing, after a manager has changed that.
import calls { CallError }
import time
import server/backend { Tx }
import ../share/clock { date_text }
import ../share/instructions { Round }
import ./access
import ./account { name_of }
import ./buyer_rules { are_buyers_in_place }
import ./diary_rules { fits_listing }
import ./fairness
import ./flags
import ./key_day { KeyDay, Terms }
import ./office { OfficeTime }
import ./outings { are_agents_free, has_no_clash }
import ./planner { Planner }
import ./replanning
import ./roles { Role }
import ./round_planner
import ./round_times { TimedStop }
import ./state { DayKey, State }

pub fn refit_viewings(edit db: State, edit tx: Tx, home_id: Str, old_terms: Terms) {
  require tx.role >= Role.manager.rank()
  claim fairness.is_fair(old db, db, old tx)
  claim if succeeds {
    fairness.are_days_fitted(old db, db, home_id, old_terms, tx.now)
  }

  claim if succeeds and are_agents_free(old db) { are_agents_free(db) }
  claim if succeeds and are_buyers_in_place(old db) { are_buyers_in_place(db) }

  clock = office.time_at(db, tx.now)
  keys = db.key_days.all().from(clock.date).keys()
  retimed = retimed_rounds(db, keys.filter(key => key.1 == home_id), old_terms, clock)
  listing = access.home(db, home_id).listing
  for done, key in keys {
    invariant fairness.is_fair(old db, db, old tx)
    invariant if are_agents_free(old db) { are_agents_free(db) }
    invariant if are_buyers_in_place(old db) { are_buyers_in_place(db) }
    invariant every i in 0..done {
      keys[i].1 != home_id or fairness.is_fitted(db, keys[i], old_terms, clock.on(keys[i].0))
    }

    invariant every i in done..keys.size {
      db.key_days.row(keys[i]) == (old db).key_days.row(keys[i])
    }

    is_edited = key.1 == home_id
    if not is_edited and not retimed.has(key) { continue }
    (planner, rounds) = (Planner(db, tx.user_id, key.1, key.0, tx.now), retimed.get(key) else [])
    day = (if is_edited {
      fitted_to_listing(planner, db, old_terms, rounds)
    } else {
      with_new_times(planner, db, planner.day.terms, rounds)
    }) catch refusal {
      fail unsuitable(key.0, refusal)
    }

    whose = if is_edited { "the" } else { "{listing.address}'s" }
    cause = "{name_of(db, tx.user_id)} set {whose} travel time to {listing.travel} minutes."
    spec between = db
    proof fairness.retiming_is_allowed(db, tx, key, planner.day, day, rounds)
    flags.save_day(edit db, edit tx, key, day, none, cause)
    proof buyer_rules.retiming_keeps_buyers(between, db, key, planner.day, day, rounds)
    proof fairness.steps_add_up(old db, between, db, old tx)
  }
}

// One of the edited home's own days. It has to suit the new hours, and gets any new travel time and
// wait unless it's too late. `old_terms` are the home's from before the edit, and `rounds` have the
// times that follow from it.
fn fitted_to_listing(planner: Planner, db: State, old_terms: Terms, rounds: [Round]) -> KeyDay {
  spec was = planner.day
  spec minute = planner.now.on(planner.date)
  claim if succeeds {
    (result == was or replanning.is_just_retimed(was, result, rounds))
      and replanning.has_same_past(was, result, minute)
  }

  claim if succeeds { result == was or result.terms == planner.home.terms() }
  claim if succeeds {
    fits_listing(result, planner.home, old_terms, planner.date, minute)
  }

  claim if succeeds { result == was or has_no_clash(result, planner.elsewhere) }

  // A day that needn't change is left alone, and doesn't get the listing refused.
  claim if fits_listing(was, planner.home, old_terms, planner.date, minute) {
    succeeds and result == was
  }

  (day, home, now) = (planner.day, planner.home, planner.now.on(planner.date))
  for slot in day.slots {
    if slot.purpose is :key_duty or slot.start <= now { continue }
    if not home.listing.is_open_for(planner.date, slot.start, slot.end) {
      viewing = planner.describe(db, slot, "")
      fail calls.invalid("It would leave {viewing} outside the viewing hours.")
    }
  }

  if not takes_new_terms(day, home.terms(), old_terms, now) { return day }
  with_new_times(planner, db, home.terms(), rounds)
}

// Whether a day is replanned when its home's terms are edited. It's too late once its key has left
// the office, or would have had to.
fn takes_new_terms(day: KeyDay, terms: Terms, old_terms: Terms, now: Int) -> Bool {
  terms != old_terms
    and terms != day.terms
    and day.slots.all(slot => now < day.terms.leaves(slot) and now < slot.start - terms.travel)
}

// The day redrawn with these terms, and with these rounds' new times. It may be another home's, on
// a round that goes to the edited one.
fn with_new_times(planner: Planner, db: State, terms: Terms, rounds: [Round]) -> KeyDay {
  claim if succeeds {
    result.terms == terms
      and replanning.is_just_retimed(planner.day, result, rounds)
      and replanning.has_same_past(planner.day, result, planner.now.on(planner.date))
      and has_no_clash(result, planner.elsewhere)
  }

  now = planner.now.on(planner.date)
  day = replanning.change_terms(planner.day, terms, now, rounds: rounds) catch conflict {
    reason = planner.explain(db, conflict, "", terms)
    fail calls.invalid(if rounds.is_empty() { reason } else { planner.naming_home(reason) })
  }

  planner.check_agents_are_free(db, day)
  day
}

// The new times of each round that's on one of the edited home's days, under each day that it's on.
// A day can have several, and gets them all at once.
fn retimed_rounds(
  db: State,
  keys: [DayKey],
  old_terms: Terms,
  clock: OfficeTime,
) -> Map<DayKey, List<Round>> {
  var retimed = Map<DayKey, List<Round>>()
  for (date, home_id) in keys {
    day = db.key_days.get((date, home_id)) else panic("it has just been listed")
    terms = access.home(db, home_id).terms()
    if not takes_new_terms(day, terms, old_terms, clock.on(date)) { continue }
    for was in day.slots.filter_map(slot => slot.round) {
      viewings = access.round(db, was.id)
      stops = viewings.map(viewing => if viewing.home_id == home_id {
        TimedStop { ..viewing.timed_stop(), travel: terms.travel }
      } else {
        viewing.timed_stop()
      })

      round_planner.check_drives(
        stops,
        viewings.map(viewing => access.home(db, viewing.home_id).listing.address),
      ) catch refusal {
        fail unsuitable(date, refusal)
      }

      round = round_times.round_for(was.id, stops)
      if round == was { continue }
      for viewing in viewings {
        retimed.get_or_insert((date, viewing.home_id), []).push(round)
      }
    }
  }

  retimed
}

fn unsuitable(date: time.Date, refusal: CallError) -> CallError {
  calls.invalid("That doesn't suit {date_text(date)}. {refusal.message}")
}
