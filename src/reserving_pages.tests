// Reserving a viewing on a home's screen.
import test_tabs { css }
import server/scenarios { becomes_true, wait }
import ./main { play }
import ./testing/calendar { at, monday }
import ./testing/screens { starts }
import ./testing/team { Team, relist }
import ./testing/told { plans }

with scenarios, test_tabs

test "the times on offer show where the doorstep works and where the key can't get to" {
  play(() => {
    Team { ann, bo, mill, .. } = Team()
    _ = team.reserve(ann, mill, "10:00")
    tab = bo.open_tab("/homes/{mill}")
    expect starts(tab, "refused") == "09:05 09:10 09:15 09:20"
    tab.click("Tue 2 Mar")
    expect starts(tab, "door") == "09:15 09:20 09:25 09:30 10:30 10:35 10:40 10:45"
    expect starts(tab, "refused")
      == "09:00 09:05 09:10 09:35 09:40 09:45 09:50 09:55 10:00 10:05 10:10 10:15 10:20 10:25 10:50 10:55 11:00 11:05"
    expect starts(tab, "office").starts_with("11:10 11:15")
      and starts(tab, "office").ends_with("17:30")

    tab.type("Length", "60")
    expect starts(tab, "door") == "09:00 10:30 10:35 10:40 10:45"
      and starts(tab, "office").ends_with("17:00")
    tab.click("10:55, not possible")
    expect tab.has_text(css("dialog"), "That leaves 25 minutes")
      and not tab.is_visible("Reserve viewing and key")
    tab.click("Close")
    tab.click("Sun 7 Mar")
    expect tab.is_visible("This home has no viewing hours on Sun 7 Mar.")
  })
}

test "an agent sees the handover first, and reserves once whatever the network does" {
  play(() => {
    Team { ann, bo, mill, .. } = Team()
    _ = team.reserve(ann, mill, "10:00")
    tab = bo.open_tab("/homes/{mill}?day=2027-03-02")
    tab.click("10:35, doorstep handover")
    expect tab.texts(css(".steps p")) == [
      "10:35 Get the key from Ann at the door",
      "10:35–11:05 Show the buyer round",
      "11:25 Return the key to the office",
    ]
    expect tab.is_visible("This changes the handover for Ann, who will see it flagged.")
    tab.type("Buyer's name", "Ms Lund")
    tab.set_network(each(:ok, :lost_request(1), :lost_reply(1)))
    tab.click("Reserve viewing and key")
    expect becomes_true(30s, () => tab.texts(css(".steps p")).has("10:35–11:05 Show Ms Lund round"))
    expect plans(bo) == ["Ann 10:35 > office 11:25"]
  })
}

test "of two agents who both see a time as free, the second is told who has it" {
  play(() => {
    Team { ann, bo, mill, .. } = Team()
    tabs = [ann.open_tab("/homes/{mill}"), bo.open_tab("/homes/{mill}")]
    for tab in tabs {
      tab.click("14:00")
      tab.type("Buyer's name", "Ms Lund")
    }

    tabs[1].set_network(:late_request(2s))
    tabs[1].click("Reserve viewing and key")
    tabs[0].click("Reserve viewing and key")
    wait(10s)
    expect tabs[1].has_text(css("dialog"), "The key is taken then, for Ann's 14:00–14:30 viewing.")
    expect plans(ann).size == 1 and plans(bo).is_empty()
  })
}

test "a buyer's details stay while an agent tries another time" {
  play(() => {
    Team { ann, mill, .. } = Team()
    tab = ann.open_tab("/homes/{mill}")
    tab.click("14:00")
    tab.type("Buyer's name", "Ms Lund")
    tab.click("Close")
    tab.click("15:00")
    expect tab.value("Buyer's name") == "Ms Lund"
  })
}

test "after hours a home opens at its next day, and a past day offers nothing" {
  play(() => {
    Team { ann, mill, .. } = Team()
    wait(5 * 24h + 9h)
    tab = ann.open_tab("/homes/{mill}")
    expect tab.is_visible("Monday 8 March")
    tab.click("Previous week")
    expect tab.is_visible("That day has already passed.") and starts(tab, "office") == ""
  })
}

test "a time that was picked stays on its day, however long the dialog is open" {
  play(() => {
    Team { ann, mill, .. } = Team()
    wait(8h)
    tab = ann.open_tab("/homes/{mill}")
    tab.click("17:30")
    wait(15m)
    expect tab.texts(css("dialog h2")) == ["Mon 1 Mar, 17:30–18:00"]
    expect tab.is_visible("It's too late to get the key to the door by then.")
  })
}

test "the last rule that a home's screen gives is the one that its times follow" {
  // Ann has the key from 09:40, and her viewing ends at 10:30.
  (minutes_later, travel, longest_wait) = (each(0, 20, 45), each(10, 20, 45), each(5, 15))
  play(() => {
    staff = Team()
    _ = team.reserve(staff.ann, staff.mill, "10:00", monday)
    wait(1m * minutes_later)
    relist(staff, listing => {
      listing.travel = travel
      listing.longest_wait = longest_wait
    })

    tab = staff.bo.open_tab("/homes/{staff.mill}")
    door_gap = at(tab.texts(css(".starts .door")).last() else never) - at("10:30")
    office_gap = at(tab.texts(css(".starts .office")).first() else never) - at("10:30")
    rule = tab.texts(css("dd, p")).last_where(it => it.contains("Viewings have to be")) else never
    expect rule.contains("at most {door_gap} minutes apart")
      and rule.contains("at least {office_gap} for the key")
  })
}
