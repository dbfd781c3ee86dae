// Works out a round's times for one day, and says in an agent's words if they can't be had. Whether
// each key is free is then up to that home's Planner.
import calls
import time
import ../share/booking { Appointment, Length, RoundPlan, Start, most_stops, shortest_drive }
import ../share/clock { Minute, time_text }
import ../share/instructions { Round }
import ./access { Placed }
import ./planner { Planner }
import ./round_times { TimedStop }
import ./state { State }

// A stop whose viewing starts `after` minutes later than the round's first. `id` is the viewing's.
pub data PlannedStop { id: Text = "new", home_id: Text, after: Minute, length: Length }

pub fn PlannedStop.appointment(self, date: time.Date, round_start: Start) -> Appointment {
  Appointment { date, start: round_start + @after, length: @length }
}

pub fn stops_for(plan: RoundPlan) -> List<PlannedStop> {
  if not (2 <= plan.stops.size <= most_stops) {
    fail calls.invalid("A round takes in 2 to {most_stops} homes.")
  }

  var stops = List<PlannedStop>(), after = 0
  for i, stop in plan.stops {
    if i > 0 { after += plan.stops[i - 1].length + plan.drives[i - 1] }
    stops.push(PlannedStop { home_id: stop.home_id, after, length: stop.length })
  }

  stops
}

// A round that's reserved keeps its order, lengths and gaps wherever it's moved.
pub fn stops_of(viewings: [Placed]) -> List<PlannedStop> {
  viewings.map(viewing => PlannedStop {
    id: viewing.slot().id,
    home_id: viewing.home_id,
    after: viewing.slot().start - viewings[0].slot().start,
    length: viewing.slot().end - viewing.slot().start,
  })
}

// There's a planner for each stop's home.
pub data RoundPlanner { id: Text, stops: List<PlannedStop>, planners: List<Planner> }
  where not stops.is_empty() and planners.size == stops.size

pub fn RoundPlanner.new(
  db: State,
  user_id: Str,
  id: Str,
  stops: [PlannedStop],
  date: time.Date,
  now: Moment,
) -> RoundPlanner {
  RoundPlanner {
    id,
    stops,
    planners: stops.map(stop => Planner(db, user_id, stop.home_id, date, now)),
  }
}

// Refuses a round that no start time on this day would suit.
pub fn RoundPlanner.check_route(self) {
  claim if succeeds { are_at_different_homes(@stops) }

  for i, stop in @stops {
    planner = @planners[i]
    if @stops[..i].any(it => it.home_id == stop.home_id) {
      fail calls.invalid(planner.naming_home("A round can't go to the same home twice."))
    }

    _ = planner.bookable_hours() catch refusal {
      fail calls.invalid(planner.naming_home(refusal.message))
    }
  }

  check_drives(@timed_stops(0), @planners.map(planner => planner.home.listing.address))
  if @stops.find_where(stop => stop.after % booking.start_step != 0) is some(i) {
    fail calls.invalid(
      @planners[i].naming_home(
        "That viewing wouldn't start on a five-minute mark. Allow longer for the drive to it."
      )
    )
  }
}

spec fn are_at_different_homes(stops: [PlannedStop]) -> Bool {
  every j in 0..stops.size {
    every i in 0..j { stops[i].home_id != stops[j].home_id }
  }
}

// When the round leaves and is back, if its first viewing starts then and each home is open.
pub fn RoundPlanner.starting_at(self, start: Start) -> Round {
  claim if succeeds { are_at_different_homes(@stops) }

  @check_route()
  for i, stop in @stops {
    (planner, begins) = (@planners[i], Int(start) + stop.after)
    planner.check_bookable(begins, begins + stop.length) catch refusal {
      fail calls.invalid(planner.naming_home(refusal.message))
    }
  }

  round_times.round_for(@id, @timed_stops(start))
}

// A day that it was too late to replan has its old travel time, as it does for any viewing.
fn RoundPlanner.timed_stops(self, start: Minute) -> List<TimedStop> {
  List.filled_by(@stops.size, i => TimedStop {
    start: start + @stops[i].after,
    end: start + @stops[i].after + @stops[i].length,
    travel: @planners[i].day.terms.travel,
  })
}

pub fn check_drives(stops: [TimedStop], addresses: [Text]) {
  require addresses.size == stops.size
  claim succeeds == round_times.is_drivable(stops)

  i = round_times.first_rushed(stops) else return
  (earlier, later) = (stops[i - 1], stops[i])
  fail calls.invalid(
    "The drive from {addresses[i - 1]} to {addresses[i]} needs at least {shortest_drive(earlier.travel, later.travel)} minutes, and has {later.start - earlier.end}. They're {earlier.travel} and {later.travel} minutes from the office."
  )
}
