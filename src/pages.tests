// What has to be true of every screen.
import test_tabs { css }
import server/scenarios
import ./main { play }
import ./testing/diaries { chain }
import ./testing/team { Team, set_disabled }

with scenarios, test_tabs

test "every screen fits a phone" {
  set_time_limit(3m)
  play(() => {
    staff = Team()
    _ = chain(staff)
    (id, home) = (team.reserve(staff.manager, staff.mill, "14:00"), "/homes/{staff.mill}")
    _ = team.reserve(staff.ann, staff.mill, "14:30")
    set_disabled(staff, "Ann")
    tab = staff.manager.open_tab("/")
    tab.resize(360, 740)
    paths: List<Text> = [
      "/", "/diary?day=2027-03-02", "/homes", "{home}?day=2027-03-02", "{home}/edit", "/new-home",
      "/viewings/{id}", "/viewings/{id}/move", "/people", "/account",
    ]
    expect paths.filter(path => {
      tab.visit(path)
      tab.overflows_horizontally(css("html"))
    }) == []
  })
}

test "clicking and typing at random breaks nothing" {
  set_time_limit(3m)
  play(() => {
    staff = Team()
    id = copy chain(staff)[1]
    path: Text = each("/viewings/{id}", "/homes/{staff.mill}?day=2027-03-02", "/diary")
    each(staff.bo, staff.manager).open_tab(path).run_random_steps(40)
  })
}

test "the calendar's first and last days can be opened" {
  play(() => {
    Team { ann, mill, .. } = Team()
    tab = ann.open_tab("{each("/diary", "/homes/{mill}")}?day={each("0000-01-01", "9999-12-31")}")
    tab.click("Previous week")
    tab.click("Next week")
    expect tab.count(css(".days [aria-pressed=true]")) == 1
  })
}

test "a link to a viewing that has gone says so" {
  play(() => {
    expect Team().ann
      .open_tab("/viewings/gone")
      .is_visible("That viewing isn't in the diary any more.")
  })
}
