// An agent's first screen.
import test_tabs { css }
import server/scenarios { becomes_true, wait }
import ./flags
import ./main { play }
import ./testing/calendar { monday, wait_until }
import ./testing/diaries { chain }
import ./testing/team { Team, call_off, relist }
import ./testing/told { flagged, plans }

with scenarios, test_tabs

test "an agent reads their day in order, and sees it go by" {
  play(() => {
    Team { ann, bo, mill, quay, .. } = Team()
    tab = ann.open_tab("/")
    expect tab.is_visible("0 viewings to come") and tab.count(css(".empty")) == 1
    _ = (team.reserve(bo, mill, "10:40"), team.reserve(ann, mill, "10:00"))
    _ = team.reserve(ann, quay, "09:15", monday)
    expect becomes_true(5s, () => tab.is_visible("2 viewings to come"))
    expect tab.texts(css("h2")) == ["Today, Monday 1 March", "Tomorrow, Tuesday 2 March"]
    expect tab.texts(css(".steps p")) == [
      "09:05 Collect the key from the office",
      "09:15–09:45 Show Mr Shah round 07700 900123",
      "09:55 Return the key to the office",
      "09:40 Collect the key from the office",
      "10:00–10:30 Show Mr Shah round 07700 900123",
      "10:40 Hand the key to Bo at the door, after a 10-minute wait",
    ]

    tab.hide()
    wait(5m)
    tab.show()
    expect tab.texts(css(".badge")) == ["Under way"]
    tab.hide()
    wait(50m)
    tab.show()
    expect tab.texts(css(".badge")) == ["Finished"] and tab.is_visible("1 viewing to come")
  })
}

test "a change shows up by itself, with what it replaced, until it's acknowledged" {
  play(() => {
    staff = Team()
    (ids, tab) = (chain(staff), staff.bo.open_tab("/"))
    call_off(staff.ann, ids[0])
    expect becomes_true(5s, () => tab.is_visible("1 change to acknowledge"))
    tab.reload()
    expect tab.texts(css(".flag del")) == ["10:30 Get the key from Ann at the door"]
    expect tab.texts(css(".flag .news")) == ["10:10 Collect the key from the office"]
    expect tab.texts(css("nav .count")) == ["1"] and tab.is_visible("Changed")

    tab.set_network(each(:ok, :lost_reply(1)))
    tab.click("Acknowledge 3 Mill Lane, Tue 2 Mar, 10:30–11:00")
    expect becomes_true(30s, () => tab.count(css(".flag, nav .count, .badge")) == 0)
    expect flagged(staff.bo).is_empty()
  })
}

test "a key duty is shown as one, and so is its end" {
  play(() => {
    staff = Team()
    ids = chain(staff)
    call_off(staff.bo, ids[1])
    tab = staff.bo.open_tab("/")
    expect tab.is_visible("Key duty") and tab.is_visible("0 viewings to come")
    expect tab.texts(css(".steps p"))[1] == "10:30–11:00 No visit, just mind the key"
    call_off(staff.cy, ids[2])
    expect becomes_true(5s, () => tab.is_visible("You're no longer needed for 10:30–11:00."))
  })
}

test "a handover has the colleague's own name and number" {
  play(() => {
    staff = Team()
    _ = chain(staff)
    account = staff.ann.open_tab("/account")
    account.type("Name", "Ann Lee")
    account.type("Mobile", "07700 900456")
    account.click("Save details")
    tab = staff.bo.open_tab("/")
    expect tab.texts(css(".steps p"))[0]
      == "10:30 Get the key from Ann Lee at the door 07700 900456"
    expect tab.attribute(css(".steps a"), "href") == "tel:07700900456"
  })
}

test "a viewing whose day keeps an old travel time has a warning, and no flag" {
  play(() => {
    staff = Team()
    _ = team.reserve(staff.ann, staff.mill, "10:00", monday)
    ids = [
      team.reserve(staff.bo, staff.mill, "15:00", monday),
      team.reserve(staff.bo, staff.mill, "15:00"),
    ]
    wait_until("11:00")
    relist(staff, listing => listing.travel = 60)
    expect plans(staff.bo) == ["office 14:40 > office 15:50", "office 14:00 > office 16:30"]
    expect staff.bo.send(Server.flags.mine()).map(it => it.mark.viewing_id) == [copy ids[1]]

    warning = "These times allow 20 minutes for travel, but the home is now 60 minutes from the office. It was too late to replan this day."
    tab = staff.bo.open_tab("/")
    expect tab.texts(css(".viewing:not(.flagged) .alert")) == [Text(warning)]
    expect tab.count(css(".alert")) == 1
    for i, id in ids {
      tab.visit("/viewings/{id}")
      expect tab.is_visible(warning) == (i == 0)
    }

    expect staff.ann.open_tab("/").count(css(".alert")) == 0
  })
}

test "the warning lasts until the viewing starts, and only while the travel times differ" {
  play(() => {
    staff = Team()
    _ = team.reserve(staff.ann, staff.mill, "10:00", monday)
    wait_until("09:45")
    relist(staff, listing => listing.travel = 60)
    (travel, now, warnings) = each((5, "09:59", 1), (5, "10:00", 0), (20, "09:59", 0))
    relist(staff, listing => {
      listing.travel = travel
      listing.longest_wait = 5
    })

    wait_until(now)
    expect staff.ann.open_tab("/").count(css(".alert")) == warnings
  })
}
