import test_tabs { BrowserTab, css }
import server/scenarios { wait }
import ./homes
import ./main { play }
import ./testing/calendar { monday }
import ./testing/diaries { chain }
import ./testing/screens { table_rows }
import ./testing/team { Team, call_off }

with scenarios, test_tabs

test "the diary lists each key's movements, and counts visits but not key duties" {
  play(() => {
    staff = Team()
    call_off(staff.bo, chain(staff)[1])
    _ = team.reserve(staff.bo, staff.quay, "09:00")
    _ = team.reserve(staff.bo, staff.quay, "15:00", monday)
    tab = staff.manager.open_tab("/diary")
    expect tab.texts(css(".days .note")) == ["1 visit", "3 visits", "", "", "", "", ""]
    tab.click("Tue 2 Mar")
    expect tab.is_visible("Tomorrow, Tuesday 2 March") and tab.is_visible("3 viewings")
    expect table_rows(tab) == [
      "09:00–09:30 | 7 Quay Street | Bo | Office, 08:50 | Office, 09:40",
      "10:00–10:30 | 3 Mill Lane | Ann | Office, 09:40 | Bo, 10:30",
      "10:30–11:00 | 3 Mill Lane | Bo (key duty) | Ann, 10:30 | Cy, 11:00",
      "11:00–11:30 | 3 Mill Lane | Cy | Bo, 11:00 | Office, 11:50",
    ]
  })
}

fn place(tab: BrowserTab, selector: Str) -> Text {
  "{tab.attribute(css(selector), "style") else ""}".replace(" ", "").replace(";", " ").trim()
}

test "the drawing puts a viewing, its key and its handover at their times" {
  play(() => {
    Team { ann, bo, mill, .. } = Team()
    _ = (team.reserve(ann, mill, "09:00"), team.reserve(bo, mill, "09:30"))

    // Ann sets off at 08:40, so it runs from 08:00 to 18:00, and each six minutes is 1%.
    tab = ann.open_tab("/homes/{mill}?day=2027-03-02")
    expect tab.count(css(".axis span")) == 10
    expect place(tab, ".track .open") == "left:10% width:90%"
    expect place(tab, ".track .mine") == "left:10% width:5%"
    expect place(tab, ".track .visit:not(.mine)") == "left:15% width:5%"
    expect place(tab, ".track .handover") == "left:15%"
    expect place(tab, ".track .mine + .key-out").starts_with("left:15% width:8.33")
    expect tab.count(css(".track .mine .unseen")) == 1 and tab.count(css(".track .unseen")) == 1
    expect tab.count(css(".now")) == 0

    // Today has no early start, so it runs from 09:00, and 09:54 is a tenth of the way along.
    tab.hide()
    wait(54m)
    expect place(ann.open_tab("/diary"), ".lane:last-child .now") == "left:10%"
  })
}

test "today's diary says who should have each key" {
  play(() => {
    Team { ann, bo, mill, .. } = Team()
    _ = (team.reserve(ann, mill, "10:00", monday), team.reserve(bo, mill, "10:40", monday))
    (minutes, whereabouts, keys) = each(
      (39, "Key at the office", "0 keys out at 09:39"),
      (40, "Key with Ann", "1 key out at 09:40"),
      (99, "Key with Ann", "1 key out at 10:39"),
      (100, "Key with Bo", "1 key out at 10:40"),
      (150, "Key at the office", "0 keys out at 11:30"),
    )
    wait(1m * minutes)
    tab = ann.open_tab("/diary")
    expect tab.texts(css(".head small")) == [whereabouts, "Key at the office"]
    expect tab.texts(css("hgroup p")) == ["2 viewings · {keys}"]
  })
}

test "a home that's off the market is in the diary only on days when it has visits" {
  play(() => {
    Team { manager, ann, mill, .. } = Team()
    _ = team.reserve(ann, mill, "10:00")
    manager.send(Server.homes.set_on_market(mill, false))
    tab = ann.open_tab("/diary")
    expect tab.texts(css(".head a")) == ["7 Quay Street"]
    tab.click("Tue 2 Mar")
    expect tab.texts(css(".head a")) == ["3 Mill Lane", "7 Quay Street"]
  })
}
