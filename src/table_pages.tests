// A table that shows fewer than all its rows says how many there are, and can reach them all.
import test_tabs { BrowserTab, css }
import time
import server/scenarios { becomes_true, wait }
import ../share/clock { time_text }
import ./leavers { set_disabled }
import ./main { play }
import ./round_amending { wednesday }
import ./team { Team, tuesday }

with scenarios, test_tabs

// Half of these are Ann's at Mill Lane, and half are Bo's at Quay Street.
fn fill(staff: Team, date: time.Date, count: Int) {
  for i in 0..count {
    (agent, home_id) = if i % 2 == 0 { (staff.ann, staff.mill) } else { (staff.bo, staff.quay) }
    _ = team.reserve(agent, home_id, time_text(9 * 60 + i / 2 * 30), date)
  }
}

fn rows(tab: BrowserTab) -> List<Text> { tab.texts(css("tbody tr")) }

// Turns through the pages of the screen's only table, if it doesn't show all its rows at once.
fn expect_all_reached(tab: BrowserTab, count: Int) {
  if rows(tab).size == count { return }
  expect tab.screen().contains(" of {count}\n")
  while not tab.is_disabled("Previous page") { tab.click("Previous page") }
  var reached = rows(tab)
  while not tab.is_disabled("Next page") {
    tab.click("Next page")
    reached += rows(tab)
  }

  expect reached.size == count and Set.of(reached).size == count
}

test "the diary hides no viewing when a quieter day is chosen" {
  play(() => {
    staff = Team()
    fill(staff, tuesday, 28)
    fill(staff, wednesday, 18)
    tab = staff.manager.open_tab("/diary?day=2027-03-02")
    tab.type("Rows per page", "10")
    if each(false, true) { tab.click("Next page") }
    tab.click("Wed 3 Mar")
    expect_all_reached(tab, 18)
  })
}

test "what needs attention is all within reach when the list shrinks" {
  play(() => {
    staff = Team()
    fill(staff, tuesday, 28)
    for name in ["Ann", "Bo"] { set_disabled(staff, name) }
    tab = staff.manager.open_tab("/")
    tab.type("Rows per page", "10")
    for _ in 0..each(0, 1, 2) { tab.click("Next page") }
    set_disabled(staff, "Bo", false)
    expect becomes_true(5s, () => rows(tab).all(it => it.contains("Ann")))
    wait(1s)  // A click is dropped just after its target has moved.
    expect_all_reached(tab, 14)
  })
}
