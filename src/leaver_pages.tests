// What the screens show of an account that has been disabled.
import calls { Edit }
import test_tabs { BrowserTab, css }
import server/scenarios { becomes_true, wait }
import ./account { Profile }
import ./main { play }
import ./testing/calendar { monday, wait_until }
import ./testing/diaries { chain }
import ./testing/screens { table_rows }
import ./testing/team { Team, acknowledge_all, call_off, give, set_disabled }
import ./testing/told { flagged, plans }

with scenarios, test_tabs

fn agents_in(diary: BrowserTab) -> List<Text> { diary.texts(css("tbody td:nth-child(3)")) }

test "whoever is due to meet a disabled account is told, until it's enabled" {
  play(() => {
    staff = Team()
    ids = chain(staff)
    (bos, cys) = (staff.bo.open_tab("/"), staff.cy.open_tab("/"))
    (diary, as_it_was) = (staff.cy.open_tab("/diary?day=2027-03-02"), cys.screen())
    set_disabled(staff, "Ann")
    expect becomes_true(5s, () => bos.count(css(".absence")) == 1)
    expect bos.texts(css(".steps p"))[0]
      == "10:30 Get the key from Ann at the door Ann's account is disabled, so they may not come."
    expect becomes_true(5s, () => agents_in(diary) == ["Ann Account disabled", "Bo", "Cy"])
    expect diary.attribute(css(".track .absent"), "aria-label")
      == "Ann's 10:00–10:30 viewing (account disabled)"
    expect cys.screen() == as_it_was and flagged(staff.bo).is_empty()

    call_off(staff.bo, ids[1])
    expect plans(staff.bo) == ["(Ann 10:30 > Cy 11:00)"]
    bos.visit("/viewings/{ids[1]}")
    expect bos.count(css(".absence")) == 1

    set_disabled(staff, "Ann", false)
    expect becomes_true(5s, () => bos.count(css(".absence")) == 0)
    expect becomes_true(5s, () => agents_in(diary) == ["Ann", "Bo (key duty)", "Cy"])
    expect diary.count(css(".track .absent")) == 0
  })
}

test "a disabled account's key duty is marked, on its own screen and on either side of it" {
  play(() => {
    staff = Team()
    ids = chain(staff)
    call_off(staff.bo, ids[1])
    set_disabled(staff, "Bo")
    marked = [copy staff.ann, copy staff.cy].map(agent => {
      agent.open_tab("/").texts(css(".steps p")).map(it => it.contains("Bo's account is disabled"))
    })

    expect marked == [[false, false, true], [true, false, false]]
    expect staff.ann.open_tab("/viewings/{ids[1]}").texts(css(".badges .badge"))
      == ["Key duty", "Account disabled"]
  })
}

test "a handover is marked until its time, and a viewing until the key is passed on" {
  play(() => {
    staff = Team()
    _ = team.reserve(staff.ann, staff.mill, "10:00", monday)
    _ = team.reserve(staff.bo, staff.mill, "10:30", monday)
    set_disabled(staff, "Bo")
    (now, handovers, viewings) =
      each(("10:29", 1, 1), ("10:30", 0, 1), ("11:19", 0, 1), ("11:20", 0, 0))
    wait_until(now)
    expect staff.ann.open_tab("/").count(css(".absence")) == handovers
    expect staff.cy.open_tab("/diary").count(css(".track .absent")) == viewings
  })
}

fn entries_in(tab: BrowserTab) -> List<Text> { table_rows(tab, within: ".attention") }

test "a manager's first screen lists what needs attention, and leads to giving a viewing away" {
  play(() => {
    staff = Team()
    _ = staff.bo.send(
      Server.account.update_profile(
        Edit.of(Profile { name: "Bo", phone: "" }, Profile { name: "Bo", phone: "07700 900456" })
      )
    )
    _ = team.reserve(staff.ann, staff.mill, "10:00")
    tab = staff.manager.open_tab("/")
    expect not tab.is_visible("Needs attention")

    set_disabled(staff, "Ann")
    give(staff, team.reserve(staff.bo, staff.quay, "15:00", monday), "Cy")
    expect becomes_true(5s, () => entries_in(tab).size == 2) and tab.is_visible("Needs attention")
    expect entries_in(tab) == [
      "Bo | 7 Quay Street | Mon 1 Mar, 15:00 | Ring them 07700 900456 They haven't acknowledged that they're no longer needed.",
      "Ann | 3 Mill Lane | Tue 2 Mar, 10:00 | Give this viewing away Their account is disabled.",
    ]
    expect not tab.screen().contains("Shah")
    expect not staff.cy.open_tab("/").is_visible("Needs attention")

    acknowledge_all(staff.bo)
    expect becomes_true(5s, () => entries_in(tab).size == 1)
    wait(1s)  // A click is dropped just after its target has moved.
    tab.click("Give this viewing away")
    tab.click("Give to someone else")
    tab.type("New agent", "Cy")
    tab.click("Give it to them")
    tab.click("My viewings")
    expect not tab.is_visible("Needs attention")
  })
}

test "the list says when it's too late to give a viewing or a key duty away" {
  play(() => {
    staff = Team()
    id = team.reserve(staff.ann, staff.mill, "10:00", monday)
    (now, is_cancelled, advice) = each(
      ("09:39", false, "Give this viewing away"),
      ("09:40", false, "It's too late to give this viewing away"),
      ("09:40", true, "It's too late to give this key duty away"),
    )
    wait_until(now)
    if is_cancelled { call_off(staff.ann, id) }
    set_disabled(staff, "Ann")
    expect entries_in(staff.manager.open_tab("/"))
      == ["Ann | 3 Mill Lane | Mon 1 Mar, 10:00 | {advice} Their account is disabled."]
  })
}
