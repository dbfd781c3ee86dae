import server/scenarios { wait }
import ./main { play }
import ./testing/calendar { monday, tuesday }
import ./testing/team { Team }

with scenarios

test "the diary follows the office's clock" {
  play(() => {
    Team { manager, ann, mill, .. } = Team()
    expect manager.send(
      Server.office.set_time_zone(Seen.of("Europe/London"), "Mars/Olympus")
    ) fails e and e.message == "There's no such time zone."
    manager.send(Server.office.set_time_zone(Seen.of("Europe/London"), "Europe/Athens"))
    expect team.reserve(ann, mill, "10:30", monday) fails e
      and e.message == "That time has already passed."
    _ = team.reserve(ann, mill, "11:30", monday)
    expect manager.send(
      Server.office.set_time_zone(Seen.of("Europe/Athens"), "Europe/London")
    ) fails e and e.message.starts_with("There are viewings today.")
  })
}

test "the clock can't be moved onto a day that has viewings, or off one" {
  // At 09:00 on Monday in London, it's still Sunday in Honolulu. By 12:00 it's Tuesday in Auckland.
  (zone, hours_later, date) = each(
    ("Pacific/Honolulu", 0, monday),
    ("Pacific/Auckland", 3, monday),
    ("Pacific/Auckland", 3, tuesday),
  )
  play(() => {
    Team { manager, ann, mill, .. } = Team()
    _ = team.reserve(ann, mill, "15:00", date)
    wait(1h * hours_later)
    expect manager.send(Server.office.set_time_zone(Seen.of("Europe/London"), zone)) fails e
      and e.message.starts_with("There are viewings today.")

    // Dublin's clocks show the same time as London's.
    manager.send(Server.office.set_time_zone(Seen.of("Europe/London"), "Europe/Dublin"))
  })
}

test "London is an hour ahead from the last Sunday in March" {
  expect time_in("Europe/London", time.parse("2027-03-27T23:30:00Z") else never)?.minute
    == 23 * 60 + 30
  summer = time_in("Europe/London", time.parse("2027-03-28T23:30:00Z") else never) else never
  expect summer.date.day == 29 and summer.minute == 30
}
