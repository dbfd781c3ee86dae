// Works out a round's times for one day, and says in an agent's words if they can't be had. Whether
// each key is free is then up to that home's Planner.
import calls
import time
import ../share/booking { Appointment, Length, RoundPlan, Start, most_stops, shortest_drive }
import ../share/clock { Minute, time_text }
import ../share/instructions { Round }
import ./access { Placed }
import ./planner { Planner }
import ./round_times { Door }
import ./state { State }

// One of a round's viewings, which starts `after` minutes later than the first.
pub data Leg { id: Text = "new", home_id: Text, after: Minute, length: Length }

pub fn Leg.appointment(self, date: time.Date, round_start: Start) -> Appointment {
  Appointment { date, start: round_start + @after, length: @length }
}

pub fn legs_for(plan: RoundPlan) -> List<Leg> {
  if not (2 <= plan.stops.size <= most_stops) {
    fail calls.invalid("A round takes in 2 to {most_stops} homes.")
  }

  var legs = List<Leg>(), after = 0
  for i, stop in plan.stops {
    if i > 0 { after += plan.stops[i - 1].length + plan.drives[i - 1] }
    legs.push(Leg { home_id: stop.home_id, after, length: stop.length })
  }

  legs
}

// A round that's reserved keeps its order, lengths and gaps wherever it's moved.
pub fn legs_of(stops: [Placed]) -> List<Leg> {
  stops.map(stop => Leg {
    id: stop.slot().id,
    home_id: stop.home_id,
    after: stop.slot().start - stops[0].slot().start,
    length: stop.slot().end - stop.slot().start,
  })
}

// There's a planner for each leg's home.
pub data RoundPlanner { id: Text, legs: List<Leg>, planners: List<Planner> }
  where not legs.is_empty() and planners.size == legs.size

pub fn RoundPlanner.new(
  db: State,
  user_id: Str,
  id: Str,
  legs: [Leg],
  date: time.Date,
  now: Moment,
) -> RoundPlanner {
  RoundPlanner { id, legs, planners: legs.map(leg => Planner(db, user_id, leg.home_id, date, now)) }
}

// Refuses a round that no start time on this day would suit.
pub fn RoundPlanner.check_route(self) {
  claim if succeeds { are_at_different_homes(@legs) }

  for i, leg in @legs {
    planner = @planners[i]
    if @legs[..i].any(it => it.home_id == leg.home_id) {
      fail calls.invalid(planner.naming_home("A round can't go to the same home twice."))
    }

    _ = planner.bookable_hours() catch refusal {
      fail calls.invalid(planner.naming_home(refusal.message))
    }
  }

  check_drives(@doors(0), @planners.map(planner => planner.home.listing.address))
  if @legs.find_where(leg => leg.after % booking.start_step != 0) is some(i) {
    fail calls.invalid(
      @planners[i].naming_home(
        "That viewing wouldn't start on a five-minute mark. Allow longer for the drive to it."
      )
    )
  }
}

spec fn are_at_different_homes(legs: [Leg]) -> Bool {
  every j in 0..legs.size {
    every i in 0..j { legs[i].home_id != legs[j].home_id }
  }
}

// When the round leaves and is back, if its first viewing starts then and each home is open.
pub fn RoundPlanner.starting_at(self, start: Start) -> Round {
  claim if succeeds { are_at_different_homes(@legs) }

  @check_route()
  for i, leg in @legs {
    (planner, begins) = (@planners[i], Int(start) + leg.after)
    planner.check_bookable(begins, begins + leg.length) catch refusal {
      fail calls.invalid(planner.naming_home(refusal.message))
    }
  }

  round_times.round_for(@id, @doors(start))
}

// A day that it was too late to replan has its old travel time, as it does for any viewing.
fn RoundPlanner.doors(self, start: Minute) -> List<Door> {
  List.filled_by(@legs.size, i => Door {
    start: start + @legs[i].after,
    end: start + @legs[i].after + @legs[i].length,
    travel: @planners[i].day.terms.travel,
  })
}

pub fn check_drives(doors: [Door], addresses: [Text]) {
  require addresses.size == doors.size
  claim succeeds == round_times.is_drivable(doors)

  i = round_times.first_rushed(doors) else return
  (earlier, later) = (doors[i - 1], doors[i])
  fail calls.invalid(
    "The drive from {addresses[i - 1]} to {addresses[i]} needs at least {shortest_drive(earlier.travel, later.travel)} minutes, and has {later.start - earlier.end}. They're {earlier.travel} and {later.travel} minutes from the office."
  )
}
