// The times that are offered for a round. reserving.tests has those for one viewing.
import server/scenarios
import ../share/clock { time_text }
import ./main { play }
import ./testing/calendar { at, monday, tuesday, wait_until, wednesday }
import ./testing/samples { plan_of }
import ./testing/team { Village, relist }

with scenarios

// The free starts, as in "09:00-09:55 13:00-16:15".
fn stretches(found: Openings) -> Text {
  free = found.openings.filter(it => it.outlook is :free(_)).map(it => it.start)
  var text = ""
  for start in free {
    if not free.has(start - 5) { text.add(" {time_text(start)}-") }
    if not free.has(start + 5) { text.add(time_text(start)) }
  }

  text.trim()
}

fn reason_at(found: Openings, start: Str) -> Text {
  some(:refused(reason)) =
    found.openings.first_where(it => it.start == at(start))?.outlook else panic("it isn't refused")
  reason
}

test "just the starts at which the whole round fits are offered, and the others name the home" {
  play(() => {
    village = Village()
    staff = village.staff
    _ = team.reserve(staff.bo, staff.quay, "12:00")
    found = staff.ann.send(Server.availability.for_new_round(village.plan(), tuesday))
    expect stretches(found) == "09:00-09:55 13:00-16:15"
    expect village.the_round() fails e and e.message == reason_at(found, "10:00")
    expect reason_at(found, "12:55")
      .starts_with("7 Quay Street: The key would be out until 12:40 for Bo's")
    expect reason_at(found, "16:20") == "7 Quay Street: That day's viewing hours are 09:00–18:00."
  })
}

test "a day that doesn't suit the round says why" {
  play(() => {
    village = Village()
    staff = village.staff
    relist(staff, listing => listing.week[1] = none)
    (plan, reason) = each(
      (
        plan_of([copy staff.quay, copy staff.mill], [10]),
        "3 Mill Lane: This home has no viewing hours on Tue 2 Mar.",
      ),
      (
        plan_of([copy staff.quay, copy staff.quay], [10]),
        "7 Quay Street: A round can't go to the same home twice.",
      ),
      (
        plan_of([copy staff.quay, copy village.farm], [45]),
        "The drive from 7 Quay Street to Far Farm needs at least 50 minutes",
      ),
    )
    found = staff.ann.send(Server.availability.for_new_round(plan, tuesday))
    expect found.openings.is_empty() and found.obstacle is some(text) and text.starts_with(reason)
  })
}

test "with no day chosen, it's today only while there's time for the whole round" {
  play(() => {
    village = Village()
    (now, date) = each(("15:50", monday), ("15:55", tuesday))
    wait_until(now)
    found = village.staff.ann.send(Server.availability.for_new_round(village.plan(), none))
    expect found.date == date and stretches(found).ends_with("-16:15")
  })
}

test "a round that's being moved isn't in its own way" {
  play(() => {
    village = Village()
    (staff, id) = (village.staff, copy village.the_round()[1])
    _ = team.reserve(staff.bo, village.church, "14:00", wednesday)
    expect stretches(staff.ann.send(Server.availability.for_round_move(id, none))) == "09:00-16:15"
    expect stretches(staff.ann.send(Server.availability.for_round_move(id, wednesday)))
      == "09:00-11:45 15:10-16:15"
    expect staff.bo.send(Server.availability.for_round_move(id, none)) fails e
      and e.kind is :forbidden
  })
}
