// A table that shows fewer than all its rows says how many there are, and can reach them all.
import calls { Seen }
import test_tabs { BrowserTab, css }
import time
import server/scenarios { becomes_true, wait }
import ../share/clock { time_text }
import ./flags
import ./homes
import ./main { play }
import ./people
import ./viewings
import ./testing/calendar { tuesday, wednesday }
import ./testing/samples { listing_at }
import ./testing/team { Team, call_off, give, set_disabled }

with scenarios, test_tabs

// Half of these are Ann's at Mill Lane, and half are Bo's at Quay Street.
fn fill(staff: Team, date: time.Date, count: Int) {
  for i in 0..count {
    (agent, home_id) = if i % 2 == 0 { (staff.ann, staff.mill) } else { (staff.bo, staff.quay) }
    _ = team.reserve(agent, home_id, time_text(9 * 60 + i / 2 * 30), date)
  }
}

fn rows(tab: BrowserTab) -> List<Text> { tab.texts(css("tbody tr")) }

// Turns through the pages of the screen's only table, if it doesn't show all its rows at once.
fn expect_all_reached(tab: BrowserTab, count: Int) {
  if rows(tab).size == count { return }
  expect tab.screen().contains(" of {count}\n")
  while not tab.is_disabled("Previous page") { tab.click("Previous page") }
  var reached = rows(tab)
  while not tab.is_disabled("Next page") {
    tab.click("Next page")
    reached += rows(tab)
  }

  expect reached.size == count and Set.of(reached).size == count
}

test "the diary hides no viewing when a quieter day is chosen" {
  play(() => {
    staff = Team()
    fill(staff, tuesday, 28)
    fill(staff, wednesday, 18)
    tab = staff.manager.open_tab("/diary?day=2027-03-02")
    tab.type("Rows per page", "10")
    if each(false, true) { tab.click("Next page") }
    tab.click("Wed 3 Mar")
    expect_all_reached(tab, 18)
  })
}

test "what needs attention is all within reach when the list shrinks" {
  play(() => {
    staff = Team()
    fill(staff, tuesday, 28)
    for name in ["Ann", "Bo"] { set_disabled(staff, name) }
    tab = staff.manager.open_tab("/")
    tab.type("Rows per page", "10")
    for _ in 0..each(0, 1, 2) { tab.click("Next page") }
    set_disabled(staff, "Bo", false)
    expect becomes_true(5s, () => rows(tab).all(it => it.contains("Ann")))
    wait(1s)  // A click is dropped just after its target has moved.
    expect_all_reached(tab, 14)
  })
}

table Listed | path: Str {
  movements  | "/diary?day=2027-03-02"
  attention  | "/"
  homes      | "/homes"
  team       | "/people"
}

// Brings a table up to 28 rows.
fn grow(staff: Team, listed: Listed) {
  match listed {
    :movements => fill(staff, tuesday, 28)
    :attention => {
      fill(staff, tuesday, 28)
      for agent in [copy staff.ann, copy staff.bo] {
        for viewing in agent.send(Server.viewings.mine()) {
          give(staff, viewing.id, if viewing.agent == "Ann" { "Cy" } else { "admin" })
        }
      }
    }
    :homes => for i in 0..26 {
      _ = staff.manager.send(Server.homes.add(listing_at("{i} Bay Road")))
    }
    :team => for i in 0..24 {
      staff.manager.send(Server.people.invite("Sam", "sam{i}@example.com", :agent))
    }
  }
}

fn remove_a_row(staff: Team, listed: Listed) {
  (manager, agents) = (staff.manager, [copy staff.ann, copy staff.bo])
  match listed {
    :movements => {
      agent = agents.first_where(it => not it.send(Server.viewings.mine()).is_empty()) else never
      call_off(agent, agent.send(Server.viewings.mine())[0].id)
    }
    :attention => {
      agent = agents.first_where(it => not it.send(Server.flags.mine()).is_empty()) else never
      agent.send(Server.flags.acknowledge(Seen.of(agent.send(Server.flags.mine())[0].mark)))
    }
    :homes => {
      home = manager.send(Server.homes.list()).first_where(it => it.is_on_market) else never
      manager.send(Server.homes.set_on_market(home.id, false))
    }
    :team => {
      person = manager.send(Server.people.list()).first_where(it => it.is_invited) else never
      manager.send(Server.people.withdraw(person.id))
    }
  }
}

test "no table hides rows, whatever its page size and page, and however far it shrinks" {
  set_time_limit(3m)
  play(() => {
    (staff, listed) = (Team(), each(Listed.movements, :attention, :homes, :team))
    grow(staff, listed)
    tab = staff.manager.open_tab(listed.path)
    tab.type("Rows per page", each("10", "25"))
    var count = 28
    for left in [28, 26, 25, 20, 11, 10, 4] {
      for _ in left..count { remove_a_row(staff, listed) }
      count = left
      wait(5s)

      // This leaves the table on its last page, which is the first to go.
      expect_all_reached(tab, count)
    }
  })
}
