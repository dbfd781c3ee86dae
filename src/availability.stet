// The times that a viewing could start. Each is tried just as a reservation would be.
import time
import server/backend { Now, User }
import server/members { Members }
import ../share/booking { Appointment, Length, start_step }
import ../share/instructions { Instructions }
import ../share/listing { Listing }
import ./access
import ./account { name_of }
import ./amending
import ./diary { Lane }
import ./flags
import ./key_day { Terms }
import ./office { OfficeTime }
import ./planner { Planner }
import ./state { State, database }
import ./viewings { instructions_for }

// `colleagues` are those whose own instructions would change.
pub data Preview { instructions: Instructions, colleagues: List<Text> }

pub type Outlook = free(Preview) | refused(reason: Text)

pub data Opening { key start: Int, outlook: Outlook }

// `obstacle` says why there are no openings, if there aren't. `kept_terms` are the day's, if the
// home has been given others since.
pub data Openings {
  lane: Lane,
  date: time.Date,
  length: Length,
  now: OfficeTime,
  open_weekdays: List<Bool>,
  kept_terms: Terms?,
  openings: List<Opening> = [],
  obstacle: Text? = none,
}

// With no date, it's the first day that still has viewing hours left.
export query for_new(
  user: User,
  now: Now,
  home_id: Text,
  date: time.Date?,
  length: Length,
) -> Openings {
  (db, accounts) = (database.state(), database.members())
  listing = access.home(db, home_id).listing
  chosen = date else first_open_date(listing, office.time_at(db, now), length)
  openings(db, accounts, Planner(db, user.id, home_id, chosen, now), home_id, "new", length)
}

// The date and the length are the viewing's own, unless others are given.
export query for_move(
  user: User,
  now: Now,
  id: Text,
  date: time.Date?,
  length: Length?,
) -> Openings {
  (db, accounts) = (database.state(), database.members())
  placed = amending.amendable(db, user, id, :move, now)
  amending.check_stands_alone(placed)
  (slot, home_id, chosen) = (placed.slot(), placed.home_id, date else placed.date)
  wanted = length else Length.of(slot.end - slot.start) else panic("it was reserved with a Length")
  found = openings(db, accounts, Planner(db, user.id, home_id, chosen, now), home_id, id, wanted)
  if chosen != placed.date {
    _ = Planner(db, user.id, home_id, placed.date, now).without_viewing(db, id) catch refusal {
      return Openings {
        ..found,
        openings: [],
        obstacle: "It can't move to another day. {refusal.message}",
      }
    }
  }

  found
}

fn first_open_date(listing: Listing, now: OfficeTime, length: Length) -> time.Date {
  for ahead in 0..=7 {
    date = now.date.plus_days(ahead) else break
    earliest_end = now.on(date) + listing.travel + start_step + length
    if listing.hours_on(date) is some(hours) and earliest_end <= hours.end { return date }
  }

  now.date
}

fn openings(
  db: State,
  accounts: Members,
  planner: Planner,
  home_id: Str,
  id: Str,
  length: Length,
) -> Openings {
  var found = Openings {
    lane: diary.lane(
      db, accounts, planner.user_id, home_id, planner.home, planner.date, planner.now,
    ),
    date: planner.date,
    length,
    now: planner.now,
    open_weekdays: planner.home.listing.week.map(hours => hours is not none),
    kept_terms: if planner.day.terms == planner.home.terms() { none } else { planner.day.terms },
  }

  hours = planner.bookable_hours() catch refusal {
    return Openings { ..found, obstacle: refusal.message }
  }

  for start in hours.start..=hours.end - length {
    if start % start_step != 0 or start <= planner.now.on(planner.date) { continue }
    wanted = Appointment { date: planner.date, start, length }
    found.openings.push(Opening { start, outlook: outlook(db, accounts, planner, id, wanted) })
  }

  if found.openings.is_empty() {
    found.obstacle = "There isn't time left in that day's viewing hours for {length} minutes."
  }

  found
}

fn outlook(
  db: State,
  accounts: Members,
  planner: Planner,
  id: Str,
  wanted: Appointment,
) -> Outlook {
  day = planner.with_viewing(db, accounts, id, wanted) catch refusal {
    return :refused(refusal.message)
  }

  position = day.position(id) else panic("it has just been added")
  agent_ids = flags.redrawn(planner.day.duties(), day.duties()).map(duty => duty.slot.agent_id)
  var colleagues = List<Text>()
  for agent_id in Set.of(agent_ids) {
    if agent_id != planner.user_id { colleagues.push(name_of(db, agent_id)) }
  }

  :free(Preview { instructions: instructions_for(db, day.duty(position)), colleagues })
}
