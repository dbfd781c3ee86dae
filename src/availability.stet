// The times that a viewing or a round could start. Each is tried just as a reservation would be.
import time
import server/backend { Now, User }
import server/members { Members }
import ../share/booking { Appointment, Length, RoundPlan, Start, start_step }
import ../share/instructions { Instructions, Round }
import ../share/listing { Listing }
import ./access
import ./account { name_of }
import ./amending
import ./diary { Lane }
import ./flags
import ./key_day { Terms }
import ./office { OfficeTime }
import ./planner { Planner }
import ./round_planner { RoundPlanner }
import ./state { State, database }
import ./viewings { instructions_for }

// `colleagues` are those whose own instructions would change.
pub data Preview { instructions: Instructions, colleagues: List<Text> }

pub type Outlook = free(Preview) | refused(reason: Text)

pub data Opening { key start: Int, outlook: Outlook }

// `obstacle` says why there are no openings, if there aren't. `kept_terms` are the day's, if the
// home has been given others since.
pub data Openings {
  lane: Lane,
  date: time.Date,
  length: Length,
  now: OfficeTime,
  open_weekdays: List<Bool>,
  kept_terms: Terms?,
  openings: List<Opening> = [],
  obstacle: Text? = none,
}

// With no date, it's the first day that still has viewing hours left.
export query for_new(
  user: User,
  now: Now,
  home_id: Text,
  date: time.Date?,
  length: Length,
) -> Openings {
  (db, accounts) = (database.state(), database.members())
  listing = access.home(db, home_id).listing
  chosen = date else first_open_date(listing, office.time_at(db, now), length)
  openings(db, accounts, Planner(db, user.id, home_id, chosen, now), home_id, "new", length)
}

// The date and the length are the viewing's own, unless others are given.
export query for_move(
  user: User,
  now: Now,
  id: Text,
  date: time.Date?,
  length: Length?,
) -> Openings {
  (db, accounts) = (database.state(), database.members())
  placed = amending.amendable(db, user, id, :move, now)
  amending.check_stands_alone(placed)
  (slot, home_id, chosen) = (placed.slot(), placed.home_id, date else placed.date)
  wanted = length else Length.of(slot.end - slot.start) else panic("it was reserved with a Length")
  found = openings(db, accounts, Planner(db, user.id, home_id, chosen, now), home_id, id, wanted)
  if chosen != placed.date {
    _ = Planner(db, user.id, home_id, placed.date, now).without_viewing(db, id) catch refusal {
      return Openings {
        ..found,
        openings: [],
        obstacle: "It can't move to another day. {refusal.message}",
      }
    }
  }

  found
}

fn first_open_date(listing: Listing, now: OfficeTime, length: Int) -> time.Date {
  for ahead in 0..=7 {
    date = now.date.plus_days(ahead) else break
    earliest_end = now.on(date) + listing.travel + start_step + length
    if listing.hours_on(date) is some(hours) and earliest_end <= hours.end { return date }
  }

  now.date
}

fn openings(
  db: State,
  accounts: Members,
  planner: Planner,
  home_id: Str,
  id: Str,
  length: Length,
) -> Openings {
  var found = Openings {
    lane: diary.lane(
      db, accounts, planner.user_id, home_id, planner.home, planner.date, planner.now,
    ),
    date: planner.date,
    length,
    now: planner.now,
    open_weekdays: planner.home.listing.week.map(hours => hours is not none),
    kept_terms: if planner.day.terms == planner.home.terms() { none } else { planner.day.terms },
  }

  hours = planner.bookable_hours() catch refusal {
    return Openings { ..found, obstacle: refusal.message }
  }

  for start in hours.start..=hours.end - length {
    if start % start_step != 0 or start <= planner.now.on(planner.date) { continue }
    wanted = Appointment { date: planner.date, start, length }
    found.openings.push(Opening { start, outlook: outlook(db, accounts, planner, id, wanted) })
  }

  if found.openings.is_empty() {
    found.obstacle = "There isn't time left in that day's viewing hours for {length} minutes."
  }

  found
}

fn outlook(
  db: State,
  accounts: Members,
  planner: Planner,
  id: Str,
  wanted: Appointment,
  round: Round? = none,
) -> Outlook {
  day = planner.with_viewing(db, accounts, id, wanted, round: round) catch refusal {
    return :refused(refusal.message)
  }

  position = day.position(id) else panic("it has just been added")
  agent_ids = flags.redrawn(planner.day.duties(), day.duties()).map(duty => duty.slot.agent_id)
  var colleagues = List<Text>()
  for agent_id in Set.of(agent_ids) {
    if agent_id != planner.user_id { colleagues.push(name_of(db, agent_id)) }
  }

  :free(Preview { instructions: instructions_for(db, day.duty(position)), colleagues })
}

// ## Rounds

// A viewing that starts `after` minutes later than its round's first. `kept_travel` is its day's,
// if the home has been given another travel time since.
pub data ShownLeg { address: Text, after: Int, length: Int, kept_travel: Int? }

// Each opening is the first viewing's, and its instructions have the round's leaving and return.
pub data RoundOpenings {
  legs: List<ShownLeg>,
  lanes: List<Lane>,
  date: time.Date,
  now: OfficeTime,
  open_weekdays: List<Bool>,
  openings: List<Opening> = [],
  obstacle: Text? = none,
}

// With no date, it's the first day that the first home has enough viewing hours left.
export query for_new_round(
  user: User,
  now: Now,
  plan: RoundPlan,
  date: time.Date?,
) -> RoundOpenings {
  (db, legs) = (database.state(), round_planner.stops_for(plan))
  (listing, last) = (access.home(db, legs[0].home_id).listing, legs[legs.size - 1])
  chosen = date else first_open_date(listing, office.time_at(db, now), last.after + last.length)
  round_openings(db, database.members(), RoundPlanner(db, user.id, "new", legs, chosen, now))
}

// `id` is any of the round's viewings. The date is the round's own, unless another is given.
export query for_round_move(user: User, now: Now, id: Text, date: time.Date?) -> RoundOpenings {
  db = database.state()
  placed = amending.amendable(db, user, id, :move, now)
  round_id = amending.round_of(placed).id
  legs = round_planner.stops_of(access.round(db, round_id))
  round_openings(
    db,
    database.members(),
    RoundPlanner(db, user.id, round_id, legs, date else placed.date, now),
  )
}

fn round_openings(db: State, accounts: Members, route: RoundPlanner) -> RoundOpenings {
  (first, stops) =
    (route.planners[0], List.filled_by(route.stops.size, i => (route.stops[i], route.planners[i])))
  var found = RoundOpenings {
    legs: stops.map(((leg, planner)) => ShownLeg {
      address: planner.home.listing.address,
      after: leg.after,
      length: leg.length,
      kept_travel: if planner.day.terms.travel == planner.home.listing.travel {
        none
      } else {
        planner.day.terms.travel
      },
    }),
    lanes: stops.map(
      ((leg, planner)) => diary.lane(
        db, accounts, planner.user_id, leg.home_id, planner.home, planner.date, planner.now,
      )
    ),
    date: first.date,
    now: first.now,
    open_weekdays: List.filled_by(
      7,
      weekday => route.planners.all(it => it.home.listing.week[weekday] is not none),
    ),
  }

  route.check_route() catch refusal {
    return RoundOpenings { ..found, lanes: [], obstacle: refusal.message }
  }

  hours = first.bookable_hours()
  for start in hours.start..=hours.end - route.stops[0].length {
    if start % start_step != 0 or start <= first.now.on(first.date) { continue }
    found.openings.push(Opening { start, outlook: round_outlook(db, accounts, route, start) })
  }

  if found.openings.is_empty() {
    found.obstacle = first.naming_home("There isn't time left in that day's viewing hours.")
  }

  found
}

fn round_outlook(db: State, accounts: Members, route: RoundPlanner, start: Start) -> Outlook {
  round = route.starting_at(start) catch refusal { return :refused(refusal.message) }
  outlooks = List.filled_by(route.stops.size, i => {
    (leg, planner) = (route.stops[i], route.planners[i])
    outlook(db, accounts, planner, leg.id, leg.appointment(planner.date, start), round: round)
  })

  outlooks.first_where(it => it is :refused(_)) else outlooks[0]
}
