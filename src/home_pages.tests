// The manager's screens for homes, and the list that agents choose from.
import test_tabs { css }
import server/scenarios { wait }
import ./homes
import ./main { play }
import ./testing/accounts { signed_in }
import ./testing/calendar { monday }
import ./testing/samples { hours, listing_at }
import ./testing/team { Team }

with scenarios, test_tabs

test "a manager lists a home, and is told what's wrong on the way" {
  play(() => {
    manager = signed_in("admin")
    tab = manager.open_tab("/homes")
    expect tab.is_visible("List your first home, and agents can start reserving viewings.")
    tab.click("List a home")
    tab.type("Address", "12 Keere Street")
    tab.type("Asking price (£)", "515000")
    tab.type("Minutes from the office", "500")
    tab.click("Wednesday")
    tab.click("Sunday")
    tab.type("Sunday until", "08:00")
    tab.click("List this home")
    expect tab.is_visible("Enter 1 to 120 minutes.")
    expect tab.is_visible("Viewing hours have to end after they begin.")

    tab.type("Minutes from the office", "25")
    tab.type("Sunday until", "13:00")
    tab.click("List this home")
    expect tab.texts(css(".facts dd")) == [
      "Mon–Tue 09:00–18:00",
      "Thu–Sat 09:00–18:00",
      "Sun 09:00–13:00",
      "Viewings have to be at most 15 minutes apart for a doorstep handover, or at least 50 for the key to go through the office.",
    ]
    expect tab.is_visible("£515,000")
    expect manager.send(Server.homes.list())[0].listing.week[6] == hours(9, 13)
  })
}

test "an edit that would strand a key is explained, and what was typed stays" {
  play(() => {
    Team { manager, ann, bo, mill, .. } = Team()
    _ = (team.reserve(ann, mill, "10:00"), team.reserve(bo, mill, "11:10"))
    tab = manager.open_tab("/homes/{mill}")
    tab.click("Edit")
    tab.type("Minutes from the office", "30")
    tab.click("Save changes")
    expect tab.has_text(css("form"), "That doesn't suit Tue 2 Mar.")
    expect tab.value("Minutes from the office") == "30"
    tab.type("Minutes from the office", "15")
    tab.click("Save changes")
    expect tab.is_visible("15 min from the office")
  })
}

test "an agent finds homes on the market, and is offered none of the manager's buttons" {
  play(() => {
    Team { manager, ann, mill, quay, .. } = Team()
    office = manager.open_tab("/homes/{quay}")
    office.click("Take off the market")
    tab = ann.open_tab("/homes")
    expect tab.texts(css(".row-link")) == ["3 Mill Lane"] and not tab.is_visible("List a home")
    expect tab.is_visible("£425,000")
      and tab.is_visible("20 min")
      and tab.is_visible("Mon–Sat 09:00–18:00")
    tab.click("Include 1 off the market")
    tab.type("Search homes", "quay")
    expect tab.texts(css(".row-link")) == ["7 Quay Street"]
    tab.click("7 Quay Street")
    expect office.is_visible("Edit") and not tab.is_visible("Edit")
    tab.visit("/homes/{mill}/edit")
    expect tab.is_visible("This page is for the office manager.")
  })
}

test "a home is found in the list, or for a round, whatever is invisible in its address" {
  play(() => {
    manager = Team().manager
    _ = manager.send(Server.homes.add(listing_at("1 O’Ne\u{200b}ill Close")))
    (typed, address) = each(("o'neill", "1 O’Ne"), ("\u{feff}qu\u{2060}ay", "7 Quay Street"))
    tab = manager.open_tab("/homes")
    tab.type("Search homes", typed)
    wait(1s)
    expect tab.texts(css(".row-link")) is [found] and found.starts_with(address)
    tab.type("Search homes", "lewes terrace")
    wait(1s)
    expect tab.count(css(".row-link")) == 3
    tab.visit("/new-round")
    tab.type("Add a home", typed)
    expect tab.texts(css("[role=option]")) is [offered] and offered.starts_with(address)
  })
}

test "a manager is told that today keeps its old travel time, and so is whoever reserves" {
  play(() => {
    Team { manager, ann, bo, mill, .. } = Team()
    _ = team.reserve(ann, mill, "09:30", monday)
    wait(2h)
    office = manager.open_tab("/homes/{mill}/edit")
    expect office.has_text(css("hgroup"), "Today keeps the old one if the key has already left")
    office.type("Minutes from the office", "60")
    office.click("Save changes")
    for tab in [office, bo.open_tab("/homes/{mill}")] {
      expect tab.is_visible("60 min from the office")
      expect tab.has_text(css("main"), "This day is still planned with 20 minutes' travel")
      tab.click("Tue 2 Mar")
      expect not tab.has_text(css("main"), "still planned")
    }
  })
}
