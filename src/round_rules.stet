// The tests that each save makes of a round, whose slots are spread over several keys' days.
// They're written apart from the code that plans one, so that they'd catch a slip in it.
import time
import ./diary_rules { slots_of }
import ./key_day { KeyDay, Slot }
import ./office { OfficeTime }
import ./state { State }

data Visit { date: time.Date, home_id: Text, travel: Int, slot: Slot }

// The rounds that a day had or has.
pub fn round_ids(was: KeyDay?, day: KeyDay?) -> List<Text> {
  Set.of((slots_of(was) + slots_of(day)).filter_map(slot => slot.round?.id)).keys()
}

fn visits_of(db: State, round_id: Str) -> List<Visit> {
  db.key_days
    .all_with_key(it => it.round, round_id)
    .to_list()
    .flat_map((((date, home_id), day)) => {
      day.slots
        .filter(slot => slot.round?.id == round_id)
        .map(slot => Visit { date, home_id, travel: day.terms.travel, slot })
    })
    .sorted_by(visit => visit.slot.start)
}

// One agent makes all the visits in one trip, and has time to get from each door to the next.
pub fn is_one_trip(db: State, round_id: Str) -> Bool {
  visits = visits_of(db, round_id)
  visits.size <= 6
    and (every i in 1..visits.size {
      (earlier, later) = (visits[i - 1], visits[i])
      drive: Int = later.slot.start - earlier.slot.end
      earlier.date == later.date
        and earlier.slot.agent_id == later.slot.agent_id
        and earlier.slot.round == later.slot.round
        and drive >= 5
        and drive >= (earlier.travel - later.travel).abs()
    })
}

// Until it leaves, a round has at least two viewings, and its times come from the first and the
// last. After that they never change.
pub fn has_right_times(before: State, after: State, round_id: Str, clock: OfficeTime) -> Bool {
  (was, visits) = (visits_of(before, round_id), visits_of(after, round_id))
  if visits.is_empty() or visits == was { return true }
  (first, last) = (visits[0], visits[visits.size - 1])
  if was.first() is some(known)
      and known.slot.round is some(set)
      and set.leaves <= clock.on(known.date) {
    return first.slot.round == set
  }

  visits.size >= 2
    and visits.all(visit => visit.slot.purpose is :viewing)
    and first.slot.round?.leaves == first.slot.start - first.travel
    and last.slot.round?.back == last.slot.end + last.travel
}

// A round's viewings all begin with it. Each keeps its home and its length, and if one is moved or
// given away then all are, in the same way.
pub fn changes_whole(before: State, after: State, round_id: Str) -> Bool {
  (was, visits) = (visits_of(before, round_id), visits_of(after, round_id))
  if was.is_empty() {
    return visits.all(visit => not has_slot(before, visit.slot.id))
  }

  // A viewing is only in the diary without its round if it's the last one left, and is as it was.
  parted =
    was.filter(it => has_slot(after, it.slot.id) and visits.all(kept => kept.slot.id != it.slot.id))
  if parted.first() is some(last_one) {
    day = after.key_days.get((last_one.date, last_one.home_id))
    return parted.size == 1
      and visits.is_empty()
      and slots_of(day).has(Slot { ..last_one.slot, round: none })
  }

  var shifts = Set<Int>(), is_given = false
  for visit in visits {
    known = was.first_where(it => it.slot.id == visit.slot.id and it.home_id == visit.home_id)
      else return false
    if known.slot.end - known.slot.start != visit.slot.end - visit.slot.start { return false }
    shifts.add(
      time.days_between(known.date, visit.date) * 1440 + visit.slot.start - known.slot.start
    )
    if known.slot.agent_id != visit.slot.agent_id { is_given = true }
  }

  is_in_place = not is_given and shifts.keys().all(shift => shift == 0)
  is_in_place or (shifts.size == 1 and visits.size == was.size)
}

fn has_slot(db: State, id: Str) -> Bool { db.key_days.count_by(it => it.slot, id) > 0 }
