// What a flag says, which has to be true however many changes its agent has missed.
import test_tabs { css }
import server/scenarios { TestClient }
import ./account { rename }
import ./amending { give }
import ./cancelling { call_off, chain }
import ./flags { acknowledge_all }
import ./main { play }
import ./team { Team, appointment, monday }

with scenarios, test_tabs

// The title of an agent's only flag, and then its lines after the cause. One that's struck out is
// in brackets.
fn card(agent: TestClient) -> List<Text> {
  tab = agent.open_tab("/")
  var struck = tab.texts(css(".flag del"))
  tab.texts(css(".flag h3, .flag p:not(.muted)")).map(line => {
    if struck.first() == line { "({struck.remove(0)})" } else { line }
  })
}

test "a viewing that comes back on another day isn't said to be as it was" {
  play(() => {
    staff = Team()
    id = team.reserve(staff.ann, staff.mill, "10:00")
    give(staff, id, "Bo")
    staff.bo.send(Server.amending.move(id, appointment("10:00", monday)))
    give(staff, id, "Ann")
    expect card(staff.ann) == [
      "3 Mill Lane, Mon 1 Mar, 10:00–10:30",
      "(Tue 2 Mar, 10:00–10:30 Show the buyer round)",
      "Mon 1 Mar, 10:00–10:30 Show the buyer round",
    ]
  })
}

test "a manager who takes a viewing back is shown the day that it's on now" {
  play(() => {
    staff = Team()
    id = team.reserve(staff.manager, staff.mill, "10:00")
    _ = team.reserve(staff.cy, staff.mill, "10:30")
    give(staff, id, "Bo")
    staff.bo.send(Server.amending.move(id, appointment("14:00", monday)))
    give(staff, id, "admin")
    expect card(staff.manager)[0] == "3 Mill Lane, Mon 1 Mar, 14:00–14:30"
  })
}

test "a handover to another colleague of the same name isn't said to be as it was" {
  play(() => {
    staff = Team()
    rename(staff.bo, "Sam")
    rename(staff.cy, "Sam", phone: "07700 900456")
    _ = team.reserve(staff.ann, staff.mill, "10:00")
    id = team.reserve(staff.bo, staff.mill, "10:30")
    acknowledge_all(staff.ann)
    give(staff, id, "Cy")
    expect card(staff.ann)[1..] == [
      "(10:30 Hand the key to Sam at the door)",
      "10:30 Hand the key to Sam at the door (someone else of that name) 07700 900456",
    ]
  })
}

test "a viewing that comes back as a key duty says so, and so does the duty's end" {
  play(() => {
    staff = Team()
    ids = chain(staff)
    give(staff, ids[1], "Ann")
    call_off(staff.ann, ids[1])
    give(staff, ids[1], "Bo")
    expect card(staff.bo)[1..] == [
      "(Tue 2 Mar, 10:30–11:00 Show the buyer round)",
      "Tue 2 Mar, 10:30–11:00 No visit, just mind the key",
    ]

    call_off(staff.cy, ids[2])
    expect card(staff.bo)[1..]
      == ["This viewing is no longer yours.", "You're no longer needed for the key."]
  })
}
