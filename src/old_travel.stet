// What a day is still planned with, if it was too late to replan it when its home was changed.
import ./key_day { KeyDay }
import ./state { Home }

// The day allows `planned` minutes, and the home is now `actual` away. The wait is the day's.
pub data OldTravel { planned: Int, actual: Int, longest_wait: Int }

// For choosing one viewing's time, since the wait decides which times allow a doorstep handover.
pub fn if_travel_or_wait_differs(day: KeyDay, home: Home) -> OldTravel? {
  if day.terms == home.terms() { return none }
  OldTravel {
    planned: day.terms.travel,
    actual: home.listing.travel,
    longest_wait: day.terms.longest_wait,
  }
}

// For a round, which never waits at a door, and for a viewing whose handovers are already planned.
pub fn if_travel_differs(day: KeyDay, home: Home) -> OldTravel? {
  if day.terms.travel == home.listing.travel { none } else { if_travel_or_wait_differs(day, home) }
}
