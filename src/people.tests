import test_tabs { css }
import server/scenarios { anonymous, checkpoint, wait }
import ./main { play }
import ./people
import ./reset
import ./testing/accounts { id_of, invited, mailed_code, signed_in }
import ./testing/calendar { monday }
import ./testing/team { Team }

test "a manager invites another, demotes them, and disables them" with scenarios, test_tabs {
  play(() => {
    (office, since) = (signed_in("admin").open_tab("/account"), checkpoint())
    office.click("Team")
    office.type("Their name", "ann")
    office.type("Their email", "ann@example.com")
    office.type("Their role", "manager")
    office.click("Invite")
    anonymous().send(Server.reset.set_password(mailed_code("ann", since), "a-password"))

    ann = signed_in("ann")
    expect ann.send(Server.people.list()).size == 2
    office.click("Change ann@example.com")
    office.click("Make agent")
    expect ann.send(Server.people.list()) fails e and e.kind is :forbidden
    office.click("Change ann@example.com")
    office.click("Disable")
    expect ann.send(Server.people.list()) fails e and e.kind is :signed_out
  })
}

test "an agent can't invite anyone, give a role or disable anyone" with scenarios {
  play(() => {
    (ann, _) = invited("ann")
    inviting = Server.people.invite("cy", "cy@example.com", :agent)
    expect ann.send(inviting) fails e and e.kind is :forbidden
    for person in signed_in("admin").send(Server.people.list()) {
      expect ann.send(Server.people.set_role(person.id, :manager)) fails e and e.kind is :forbidden
      expect ann.send(Server.people.set_disabled(person.id, true)) fails e and e.kind is :forbidden
    }
  })
}

test "a manager can disable another, even the first, but not themselves" with scenarios {
  play(() => {
    ((ann, ann_id), first) = (invited("ann", :manager), signed_in("admin"))
    ann.send(Server.people.set_disabled(id_of(ann, "admin"), true))
    expect first.send(Server.people.list()) fails e and e.kind is :signed_out
    expect ann.send(Server.people.set_disabled(ann_id, true)) fails e and e.kind is :forbidden
  })
}

test "a manager sees how many viewings each person still has to do" with scenarios, test_tabs {
  play(() => {
    Team { manager, ann, cy, mill, .. } = Team()
    _ = (team.reserve(ann, mill, "09:30", monday), team.reserve(ann, mill, "14:00", monday))
    _ = (team.reserve(ann, mill, "10:00"), team.reserve(cy, mill, "14:00"))
    wait(1h)
    cells = manager.open_tab("/people").texts(css("tbody td:nth-child(3)"))
    expect cells == ["2", "0", "1", "0"]
    expect ann.open_tab("/people").is_visible("This page is for the office manager.")
  })
}

test "a manager sets the office's time zone" with scenarios, test_tabs {
  play(() => {
    tab = signed_in("admin").open_tab("/people")
    expect tab.value("Time zone") == "Europe/London"
    tab.type("Time zone", "Pacific/Honolulu")
    tab.click("Save time zone")
    tab.click("Diary")
    expect tab.is_visible("Today, Sunday 28 February")
  })
}
