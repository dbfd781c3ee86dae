// A round's arithmetic: whether its agent can get from door to door, and when it leaves and is
// back. There's no clock or store in here.
import ../share/booking { shortest_drive }
import ../share/clock { Minute }
import ../share/instructions { Round }
import ../share/listing { Travel }

// When a round is at one home, and how far that is from the office.
pub data TimedStop { start: Minute, end: Minute, travel: Travel } where start < end

// The position of the first stop that the drive to is too short.
pub fn first_rushed(stops: [TimedStop]) -> Int? {
  claim (result is none) == is_drivable(stops)
  claim if result is some(i) {
    1 <= i < stops.size and not can_reach(stops[i - 1], stops[i])
  }

  for i in 1..stops.size {
    (earlier, later) = (stops[i - 1], stops[i])
    if later.start < earlier.end + shortest_drive(earlier.travel, later.travel) { return i }
  }

  none
}

pub spec fn is_drivable(stops: [TimedStop]) -> Bool {
  every i in 1..stops.size { can_reach(stops[i - 1], stops[i]) }
}

spec fn can_reach(earlier: TimedStop, later: TimedStop) -> Bool {
  drive = later.start - earlier.end
  5 <= drive and earlier.travel - later.travel <= drive and later.travel - earlier.travel <= drive
}

// A round is out for just as long as it takes to carry each key to its door and back.
pub fn round_for(id: Str, stops: [TimedStop]) -> Round {
  require not stops.is_empty() and fits_in_a_day(stops)
  claim never panics
  claim result.id == id
  claim every stop in stops {
    result.leaves <= stop.start - stop.travel and stop.end + stop.travel <= result.back
  }

  claim any stop in stops { result.leaves == stop.start - stop.travel }
  claim any stop in stops { result.back == stop.end + stop.travel }

  Round {
    id,
    leaves: stops.map(stop => stop.start - stop.travel).min() else never,
    back: stops.map(stop => stop.end + stop.travel).max() else never,
  }
}

fn fits_in_a_day(stops: [TimedStop]) -> Bool {
  stops.all(stop => stop.travel <= stop.start and stop.end + stop.travel <= 24 * 60)
}

// ## What follows

// It leaves for its first viewing, and comes back from its last.
pub proof fn ends_set_the_times(id: Str, stops: [TimedStop]) {
  require not stops.is_empty() and fits_in_a_day(stops) and is_drivable(stops)

  spec (first, last) = (stops[0], stops[stops.size - 1])
  claim round_for(id, stops).leaves == first.start - first.travel
  claim round_for(id, stops).back == last.end + last.travel

  prove every i in 1..stops.size { can_reach(first, stops[i]) } by {
    any_stop_can_be_skipped(stops, 0, i)
  }

  prove every i in 0..stops.size - 1 { can_reach(stops[i], last) } by {
    any_stop_can_be_skipped(stops, i, stops.size - 1)
  }
}

// Whichever viewings are cancelled, there's still time for the drive between those that are left.
pub proof fn any_stop_can_be_skipped(stops: [TimedStop], i: Size, j: Size) {
  require is_drivable(stops) and i < j < stops.size
  claim can_reach(stops[i], stops[j])

  if i + 1 < j { any_stop_can_be_skipped(stops, i, j - 1) }
}

// With fewer viewings, a round leaves no sooner and is back no later.
pub proof fn fewer_stops_take_no_longer(id: Str, stops: [TimedStop], fewer: [TimedStop]) {
  require not fewer.is_empty()
    and fits_in_a_day(stops)
    and (every stop in fewer { stops.has(stop) })
  claim round_for(id, stops).leaves <= round_for(id, fewer).leaves
  claim round_for(id, fewer).back <= round_for(id, stops).back
}
