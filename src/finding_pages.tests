// The diary's "Find a viewing" box.
import test_tabs { BrowserTab, css }
import time
import server/scenarios { checkpoint, stored_rows, wait }
import ../share/booking { Buyer }
import ./homes
import ./main { play }
import ./reserving
import ./testing/accounts { rename }
import ./testing/diaries { Week, fill_mill_lane, reserve_for_okoro }
import ./testing/samples { appointment, listing_at }
import ./testing/screens { table_rows }
import ./testing/team { Team, call_off }
import ./testing/told { flagged }

with scenarios, test_tabs

const box = "Find a viewing"

fn rows(tab: BrowserTab) -> List<Text> { table_rows(tab, within: ".finder") }

// What the box says, and then its rows.
fn search_for(tab: BrowserTab, typed: Str) -> List<Text> {
  tab.type(box, typed)
  tab.texts(css(".finder p[role=status], .finder .two-lines [role=status]")) + rows(tab)
}

const lunds = "Tue 2 Mar | 09:30–10:00 | 7 Quay Street | Bo | Ms Lund"
const shahs = "Tue 2 Mar | 10:00–10:30 | 3 Mill Lane | Ann | Mr Shah"
const shaws = "Wed 3 Mar | 14:00–14:30 | 7 Quay Street | Ann | Mrs Shaw"
const own_buyers_only = "Only your own buyers are searched. A manager can search them all."

test "a result opens its viewing, whichever day the diary shows, and Back returns to the search" {
  play(() => {
    Week { staff, shah } = Week()
    tab = staff.ann.open_tab(each("/diary", "/diary?day=2028-06-01"))
    expect search_for(tab, " S HA ") == ["2 viewings found.", shahs, shaws]
    expect search_for(tab, "07700900123") == ["1 viewing found.", shahs]
    expect search_for(tab, "shah") == ["1 viewing found.", shahs]
    tab.click(css(".finder .row-link"))
    expect tab.address() == "/viewings/{shah}" and tab.is_visible("Your instructions")
    tab.back()
    expect tab.value(box) == "shah" and rows(tab) == [shahs]
  })
}

test "the box asks for more, or for less, or says that none was found" {
  play(() => {
    tab = Week().staff.manager.open_tab("/diary")
    expect search_for(tab, "quay") == ["2 viewings found.", lunds, shaws]
    expect not tab.is_visible(own_buyers_only)
    for typed in ["e", "e ", "  "] {
      expect search_for(tab, typed) == ["Type at least two characters."]
    }

    for typed in ["zzz", "cash"] { expect search_for(tab, typed) == ["No viewing was found."] }
    expect search_for(tab, "lund".pad_end(80)) == ["1 viewing found.", lunds]
    expect search_for(tab, "lund".pad_end(81)) == ["Type no more than 80 characters."]
    expect search_for(tab, "") == []
  })
}

test "what reads the same is found, whatever is invisible in it and whichever apostrophe it has" {
  play(() => {
    staff = Week().staff
    for (name, start) in [("Ms O’Brien", "12:00"), ("Mrs O'Neill", "14:00")] {
      buyer = Buyer { name, contact: "", notes: "" }
      _ = staff.ann.send(Server.reserving.reserve(staff.mill, appointment(start), buyer))
    }

    obriens = "Tue 2 Mar | 12:00–12:30 | 3 Mill Lane | Ann | Ms O’Brien"
    oneills = "Tue 2 Mar | 14:00–14:30 | 3 Mill Lane | Ann | Mrs O'Neill"
    (anns, bos) = (staff.ann.open_tab("/diary"), staff.bo.open_tab("/diary"))
    for (typed, row) in [
      ("07700 900123\u{200e}", shahs),
      ("\u{202d}07700 900123\u{202c}", shahs),
      ("07700\u{200b}900123", shahs),
      ("o'brien", obriens),
      ("o‘brien", obriens),
      ("o’neill", oneills),
    ] {
      expect search_for(anns, typed) == ["1 viewing found.", row]
      expect search_for(bos, typed) == ["No viewing was found."]
    }

    for tab in [anns, bos] {
      expect search_for(tab, "obrien") == ["No viewing was found."]
      for typed in ["\u{feff}\u{feff}", "e\u{200e}"] {
        expect search_for(tab, typed) == ["Type at least two characters."]
      }
    }
  })
}

test "an agent is told that a colleague's buyer is private, and isn't searched" {
  play(() => {
    tab = Week().staff.bo.open_tab("/diary")
    expect search_for(tab, "shah") == ["No viewing was found."] and tab.is_visible(own_buyers_only)
    expect search_for(tab, "quay")
      == ["2 viewings found.", lunds, "Wed 3 Mar | 14:00–14:30 | 7 Quay Street | Ann | Private"]
  })
}

test "a round's viewings are each marked, until one is left" {
  play(() => {
    staff = Week().staff
    (ids, tab) = (reserve_for_okoro(staff), staff.ann.open_tab("/diary"))
    expect search_for(tab, "okoro") == [
      "2 viewings found.",
      "Thu 4 Mar | 10:00–10:30 | 3 Mill Lane On a round | Ann | Dr Okoro",
      "Thu 4 Mar | 10:40–11:10 | 7 Quay Street On a round | Ann | Dr Okoro",
    ]

    call_off(staff.ann, ids[1])
    wait(3s)
    expect rows(tab) == ["Thu 4 Mar | 10:00–10:30 | 3 Mill Lane | Ann | Dr Okoro"]
  })
}

test "all 50 rows show, with the number that were found" {
  play(() => {
    staff = Week().staff
    _ = fill_mill_lane(staff)
    shown = search_for(staff.manager.open_tab("/diary"), "mill")
    expect shown[..2] == ["54 viewings found. These are the first 50.", shahs] and shown.size == 51
    expect shown[50] == "Wed 28 Apr | 10:00–10:30 | 3 Mill Lane | Cy | Mr Shah"
  })
}

test "searching and clearing the box leaves the diary, the flags and all that's saved as they were" {
  play(() => {
    staff = Week().staff
    _ = team.reserve(staff.cy, staff.mill, "10:30")
    tab = staff.ann.open_tab("/diary")
    tab.click("Tue 2 Mar")
    tab.click(css("th button", text: "Agent"))
    tables = ["homes", "key_days", "buyers", "flags"]
    (screen, saved, since) = (tab.screen(), tables.map(it => stored_rows(it)), checkpoint())
    expect search_for(tab, "shah") == ["1 viewing found.", shahs]
    expect tab.address() == "/diary?day=2027-03-02"
    tab.type(box, "")
    expect tab.screen() == screen and tab.address() == "/diary?day=2027-03-02"
    expect flagged(staff.ann).size == 1 and tables.map(it => stored_rows(it)) == saved
    expect since.places_reached("shah").is_empty()
  })
}

test "what's typed stays when the day changes, and isn't stored for a reload" {
  play(() => {
    tab = Week().staff.ann.open_tab("/diary")
    tab.type(box, "shah")
    tab.click("Wed 3 Mar")
    expect rows(tab) == [shahs]
    tab.reload()
    expect tab.value(box) == "" and not tab.screen().contains("shah")
  })
}

test "a viewing that's been cancelled isn't listed from an earlier search, even with no network" {
  play(() => {
    Week { staff, shah } = Week()
    tab = staff.manager.open_tab("/diary")
    expect search_for(tab, "shah") == ["1 viewing found.", shahs]
    tab.set_network(:offline)
    call_off(staff.ann, shah)
    for typed in [each("", "sha"), "shah"] {
      tab.type(box, typed)
      expect not tab.screen().contains("Mr Shah")
    }

    wait(10s)
    expect tab.count(css(".finder .alert")) == 1 and not tab.is_visible("No viewing was found.")
    tab.set_network(:ok)
    wait(10s)
    expect tab.is_visible("No viewing was found.")
  })
}

test "the box is there with no homes on the market" {
  play(() => {
    Team { manager, mill, quay, .. } = Week().staff
    for id in [mill, quay] { manager.send(Server.homes.set_on_market(id, false)) }
    tab = manager.open_tab("/diary")
    expect tab.is_visible("No homes are on the market yet.")
    expect search_for(tab, "mill") == ["1 viewing found.", shahs]
  })
}

test "a date in another year has its year" {
  play(() => {
    _ = Week()
    wait(time.Date { year: 2028, month: 1, day: 3 }.start_of_day() - Clock.now())
    expect search_for(accounts.signed_in("admin").open_tab("/diary"), "lund")[1]
      == "Tue 2 Mar 2027 | 09:30–10:00 | 7 Quay Street | Bo | Ms Lund"
  })
}

test "the longest results fit a phone, and open from it" {
  set_time_limit(2m)
  play(() => {
    Team { manager, ann, .. } = Team()
    rename(ann, "A".repeat(100))
    home = manager.send(Server.homes.add(listing_at("W".repeat(80))))
    buyer = Buyer { name: "M".repeat(80), contact: "", notes: "" }
    id = ann.send(Server.reserving.reserve(home, appointment("10:00"), buyer))
    tab = ann.open_tab("/diary")
    tab.resize(360, 740)
    expect search_for(tab, "lewes").size == 2 and not tab.overflows_horizontally(css("html"))
    tab.click(css(".finder .row-link"))
    expect tab.address() == "/viewings/{id}"
  })
}

test "each search for a home, and the check that it's listed once, has its own way of matching" {
  play(() => {
    manager = Team().manager
    _ = team.reserve(manager, manager.send(Server.homes.add(listing_at("2 Café Row"))), "10:00")
    tab = manager.open_tab("/")
    for (typed, homes_found, viewings_found, homes_offered) in [
      ("cafe", 1, 0, 1), ("row café", 1, 0, 0), ("2café", 0, 1, 0),
    ] {
      tab.visit("/homes")
      tab.type("Search homes", typed)
      wait(1s)
      expect tab.texts(css(".row-link")) == List.filled(homes_found, Text("2 Café Row"))
      tab.visit("/diary")
      expect search_for(tab, typed)[0]
        == if viewings_found == 0 { "No viewing was found." } else { "1 viewing found." }
      tab.visit("/new-round")
      tab.type("Add a home", typed)
      expect tab.texts(css("[role=option]")).count(it => it.contains("Café")) == homes_offered
    }

    expect manager.send(Server.homes.add(listing_at("2Café Row"))) fails e
      and e.message == "That home is already listed."
    expect manager.send(Server.homes.add(listing_at("2 Cafe Row"))) succeeds
  })
}
