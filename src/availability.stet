// The times that a viewing or a round could start. Each is tried just as a reservation would be.
import time
import server/backend { Now, User }
import server/members { Members }
import ../share/booking { Appointment, Length, RoundPlan, Start, start_step }
import ../share/instructions { Instructions, Round }
import ../share/listing { Listing, Span }
import ./access
import ./account { name_of }
import ./amending
import ./diary { Lane }
import ./flags
import ./office { OfficeTime }
import ./old_travel { OldTravel }
import ./planner { Planner }
import ./round_planner { RoundPlanner }
import ./state { State, database }
import ./viewings { instructions_for }

// `colleagues` are those whose own instructions would change.
pub data Preview { instructions: Instructions, colleagues: List<Text> }

pub type Outlook = free(Preview) | refused(reason: Text)

pub data Opening { key start: Int, outlook: Outlook }

// A stop as the page lists it. It has an id once it's reserved.
pub data ShownStop {
  id: Text? = none,
  address: Text,
  start: Int,
  end: Int,
  is_key_duty: Bool = false,
  old_travel: OldTravel?,
}

// The times on one day, for a round or for one viewing, which is a single stop. The `stops` count
// their minutes from the first one's start. Each opening is that first viewing's, and on a round
// its instructions have the leaving and return. If there are none, `obstacle` says why.
pub data Openings {
  stops: List<ShownStop>,
  lanes: List<Lane>,
  date: time.Date,
  now: OfficeTime,
  open_weekdays: List<Bool>,
  openings: List<Opening> = [],
  obstacle: Text? = none,
}

// The day at these planners' homes, with no times tried yet.
fn Openings.new(
  db: State,
  accounts: Members,
  planners: [Planner],
  take stops: List<ShownStop>,
) -> Openings {
  Openings {
    stops,
    lanes: planners.map(
      it => diary.lane(db, accounts, it.user_id, it.home_id, it.home, it.date, it.now)
    ),
    date: planners[0].date,
    now: planners[0].now,
    open_weekdays: List.filled_by(
      7,
      weekday => planners.all(it => it.home.listing.week[weekday] is not none),
    ),
  }
}

// Tries each start that's still to come, and has the first viewing within these hours.
fn Openings.try_starts(
  edit self,
  hours: Span,
  if_no_time_left: Str,
  outlook_at: fn(Start) -> Outlook,
) {
  for start in hours.start..=hours.end - @stops[0].end {
    if start % start_step != 0 or start <= @now.on(@date) { continue }
    @openings.push(Opening { start, outlook: outlook_at(start) })
  }

  if @openings.is_empty() { @obstacle = if_no_time_left }
}

fn outlook(
  db: State,
  accounts: Members,
  planner: Planner,
  id: Str,
  wanted: Appointment,
  round: Round? = none,
) -> Outlook {
  day = planner.with_viewing(db, accounts, id, wanted, round: round) catch refusal {
    return :refused(refusal.message)
  }

  position = day.position(id) else panic("it has just been added")
  agent_ids = flags.redrawn(planner.day.duties(), day.duties()).map(duty => duty.slot.agent_id)
  var colleagues = List<Text>()
  for agent_id in Set.of(agent_ids) {
    if agent_id != planner.user_id { colleagues.push(name_of(db, agent_id)) }
  }

  :free(Preview { instructions: instructions_for(db, day.duty(position)), colleagues })
}

fn first_open_date(listing: Listing, now: OfficeTime, length: Int) -> time.Date {
  for ahead in 0..=7 {
    date = now.date.plus_days(ahead) else break
    earliest_end = now.on(date) + listing.travel + start_step + length
    if listing.hours_on(date) is some(hours) and earliest_end <= hours.end { return date }
  }

  now.date
}

// ## One viewing

// With no date, it's the first day that still has viewing hours left.
export query for_new(
  user: User,
  now: Now,
  home_id: Text,
  date: time.Date?,
  length: Length,
) -> Openings {
  (db, accounts) = (database.state(), database.members())
  listing = access.home(db, home_id).listing
  chosen = date else first_open_date(listing, office.time_at(db, now), length)
  viewing_openings(db, accounts, Planner(db, user.id, home_id, chosen, now), "new", length)
}

// The date and the length are the viewing's own, unless others are given.
export query for_move(
  user: User,
  now: Now,
  id: Text,
  date: time.Date?,
  length: Length?,
) -> Openings {
  (db, accounts) = (database.state(), database.members())
  placed = amending.amendable(db, user, id, :move, now)
  amending.check_stands_alone(placed)
  (slot, home_id, chosen) = (placed.slot(), placed.home_id, date else placed.date)
  wanted = length else Length.of(slot.end - slot.start) else panic("it was reserved with a Length")
  found = viewing_openings(db, accounts, Planner(db, user.id, home_id, chosen, now), id, wanted)
  if chosen != placed.date {
    _ = Planner(db, user.id, home_id, placed.date, now).without_viewing(db, id) catch refusal {
      return Openings {
        ..found,
        openings: [],
        obstacle: "It can't move to another day. {refusal.message}",
      }
    }
  }

  found
}

fn viewing_openings(
  db: State,
  accounts: Members,
  planner: Planner,
  id: Str,
  length: Length,
) -> Openings {
  stop = ShownStop {
    address: planner.home.listing.address,
    start: 0,
    end: length,
    old_travel: old_travel.if_travel_or_wait_differs(planner.day, planner.home),
  }

  var found = Openings(db, accounts, [planner], [stop])
  hours = planner.bookable_hours() catch refusal {
    return Openings { ..found, obstacle: refusal.message }
  }

  found.try_starts(
    hours,
    "There isn't time left in that day's viewing hours for {length} minutes.",
    start => outlook(db, accounts, planner, id, Appointment { date: planner.date, start, length }),
  )
  found
}

// ## A round

// With no date, it's the first day that the first home has enough viewing hours left.
export query for_new_round(user: User, now: Now, plan: RoundPlan, date: time.Date?) -> Openings {
  (db, stops) = (database.state(), round_planner.stops_for(plan))
  (listing, last) = (access.home(db, stops[0].home_id).listing, stops[stops.size - 1])
  chosen = date else first_open_date(listing, office.time_at(db, now), last.after + last.length)
  round_openings(db, database.members(), RoundPlanner(db, user.id, "new", stops, chosen, now))
}

// `id` is any of the round's viewings. The date is the round's own, unless another is given.
export query for_round_move(user: User, now: Now, id: Text, date: time.Date?) -> Openings {
  db = database.state()
  placed = amending.amendable(db, user, id, :move, now)
  round_id = amending.round_of(placed).id
  stops = round_planner.stops_of(access.round(db, round_id))
  round_openings(
    db,
    database.members(),
    RoundPlanner(db, user.id, round_id, stops, date else placed.date, now),
  )
}

fn round_openings(db: State, accounts: Members, route: RoundPlanner) -> Openings {
  stops = List.filled_by(route.stops.size, i => {
    (stop, planner) = (route.stops[i], route.planners[i])
    ShownStop {
      address: planner.home.listing.address,
      start: stop.after,
      end: stop.after + stop.length,
      old_travel: old_travel.if_travel_differs(planner.day, planner.home),
    }
  })

  // Unlike one viewing, a round that no start would suit has no drawing of its keys' days.
  var found = Openings(db, accounts, route.planners, stops)
  route.check_route() catch refusal {
    return Openings { ..found, lanes: [], obstacle: refusal.message }
  }

  first = route.planners[0]
  found.try_starts(
    first.bookable_hours(),
    first.naming_home("There isn't time left in that day's viewing hours."),
    start => round_outlook(db, accounts, route, start),
  )
  found
}

fn round_outlook(db: State, accounts: Members, route: RoundPlanner, start: Start) -> Outlook {
  round = route.starting_at(start) catch refusal { return :refused(refusal.message) }
  outlooks = List.filled_by(route.stops.size, i => {
    (stop, planner) = (route.stops[i], route.planners[i])
    outlook(db, accounts, planner, stop.id, stop.appointment(planner.date, start), round: round)
  })

  outlooks.first_where(it => it is :refused(_)) else outlooks[0]
}
