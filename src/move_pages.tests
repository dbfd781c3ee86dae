// The screens for moving a viewing and a round, side by side, since they differ in small ways.
import test_tabs { BrowserTab, css }
import server/scenarios
import ./homes
import ./main { play }
import ./testing/calendar { monday, wait_until }
import ./testing/team { Team, relist, reserve_round }
import ./testing/told { plans }

with scenarios, test_tabs

fn warnings(tab: BrowserTab) -> List<Text> { tab.texts(css(".alert.warning")) }

test "a day that kept only its old wait is warned of when moving a viewing, and nowhere else" {
  play(() => {
    staff = Team()
    _ = team.reserve(staff.ann, staff.mill, "10:00", monday)
    cys = reserve_round(staff.cy, staff.plan(), "12:00", monday)
    bos = team.reserve(staff.bo, staff.mill, "15:00", monday)
    wait_until("09:45")
    relist(staff, listing => listing.longest_wait = 5)
    expect warnings(staff.bo.open_tab("/viewings/{bos}/move")) == [
      "This day is still planned with 20 minutes' travel, since it was too late to replan it when the home was changed. Viewings have to be at most 15 minutes apart for a doorstep handover, or at least 40 for the key to go through the office.",
    ]

    moving_round = staff.cy.open_tab("/viewings/{cys[0]}/move-round")
    expect moving_round.is_visible("Move your round") and warnings(moving_round).is_empty()
    for agent in [copy staff.bo, copy staff.cy] {
      tab = agent.open_tab("/")
      expect tab.count(css(".viewing")) == 1 and warnings(tab).is_empty()
    }
  })
}

test "a round's screen warns of an old travel time at that home, even when it has no times" {
  play(() => {
    staff = Team()
    _ = team.reserve(staff.ann, staff.quay, "10:00", monday)
    cys = reserve_round(staff.cy, staff.plan(), "12:00", monday)
    bos = team.reserve(staff.bo, staff.quay, "15:00", monday)
    wait_until("09:55")
    relist(staff, staff.quay, listing => listing.travel = 15)
    is_on_market = each(true, false)
    staff.manager.send(Server.homes.set_on_market(staff.quay, is_on_market))
    expect warnings(staff.cy.open_tab("/viewings/{cys[0]}/move-round")) == [
      "7 Quay Street is still planned with 10 minutes' travel on this day, since it was too late to replan it when the home was changed.",
    ]
    expect warnings(staff.bo.open_tab("/viewings/{bos}/move")).is_empty() != is_on_market
  })
}

test "a home that's off the market has its key's day drawn for a viewing, but not for a round" {
  play(() => {
    staff = Team()
    round_ids = reserve_round(staff.ann, staff.plan(), "10:00")
    id = team.reserve(staff.ann, staff.mill, "15:00")
    staff.manager.send(Server.homes.set_on_market(staff.mill, false))
    tab = staff.ann.open_tab("/viewings/{id}/move")
    expect tab.texts(css(".empty")) == ["This home is off the market."]
    expect tab.count(css(".timeline")) == 1 and tab.count(css(".starts button")) == 0

    tab.visit("/viewings/{round_ids[0]}/move-round")
    expect tab.texts(css(".empty")) == ["3 Mill Lane: This home is off the market."]
    expect tab.count(css(".timeline")) == 0 and tab.count(css(".starts button")) == 0
  })
}

test "when the day's hours are over, a viewing's length is given, or a round's first home" {
  play(() => {
    staff = Team()
    ids = reserve_round(staff.bo, staff.plan(), "10:00")
    wait_until("18:00")
    tab = staff.bo.open_tab("/homes/{staff.quay}?day={monday}")
    expect tab.texts(css(".empty"))
      == ["There isn't time left in that day's viewing hours for 30 minutes."]
    tab.visit("/viewings/{ids[0]}/move-round?day={monday}")
    expect tab.texts(css(".empty"))
      == ["3 Mill Lane: There isn't time left in that day's viewing hours."]
  })
}

test "a move says that it's done only once it's saved, and then returns to the viewing" {
  play(() => {
    staff = Team()
    (id, screen, done) = if each(true, false) {
      ids = reserve_round(staff.ann, staff.plan(), "10:00")
      (copy ids[0], "move-round", "The round and its keys are moved.")
    } else {
      (team.reserve(staff.ann, staff.mill, "10:00"), "move", "The viewing and its key are moved.")
    }

    tab = staff.ann.open_tab("/viewings/{id}/{screen}")
    tab.click("14:00")
    _ = team.reserve(staff.bo, staff.mill, "14:00")
    tab.click("Move it here")
    expect tab.has_text(css("dialog form"), "Bo's 14:00–14:30 viewing") and not tab.is_visible(done)

    tab.click("Close")
    tab.click("16:00")
    tab.click("Move it here")
    expect tab.is_visible(done) and tab.address() == "/viewings/{id}"
    expect plans(staff.ann)[0].starts_with("office 15:40")
  })
}
