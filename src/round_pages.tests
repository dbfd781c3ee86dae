// What the screens show of a round.
import test_tabs { BrowserTab, css }
import server/scenarios { becomes_true }
import ./main { play }
import ./testing/calendar { monday, wait_until, wednesday }
import ./testing/screens { starts, table_rows }
import ./testing/team { Village, call_off, relist, set_disabled }
import ./testing/told { keys_out, plans, thrice }

with scenarios, test_tabs

fn itinerary(tab: BrowserTab) -> List<Text> { tab.texts(css(".itinerary li")) }

const as_reserved: List<Text> = [
  "09:40 Collect 3 keys from the office",
  "10:00–10:30 Show 3 Mill Lane Then 5 minutes to get to 5 Church Row",
  "10:35–11:05 Show 5 Church Row Then 10 minutes to get to 7 Quay Street",
  "11:15–11:45 Show 7 Quay Street",
  "11:55 Return 3 keys to the office",
]

test "My viewings shows a round as one itinerary, among the agent's other viewings" {
  play(() => {
    village = Village()
    (ann, _) = (village.staff.ann, village.the_round())
    _ = team.reserve(ann, village.farm, "12:55")
    tab = ann.open_tab("/")
    expect tab.texts(css("article h3")) == ["Your round of 3 homes", "Far Farm"]
    expect itinerary(tab) == as_reserved
    expect tab.is_visible("Mr Shah · 07700 900123") and tab.is_visible("4 viewings to come")
  })
}

test "the diary shows each key as out for the whole round" {
  play(() => {
    village = Village()
    _ = village.the_round(monday)
    wait_until("09:40")
    tab = village.staff.bo.open_tab("/diary")
    expect table_rows(tab) == [
      "10:00–10:30 | 3 Mill Lane | Ann (round) | Office, 09:40 | Office, 11:55",
      "10:35–11:05 | 5 Church Row | Ann (round) | Office, 09:40 | Office, 11:55",
      "11:15–11:45 | 7 Quay Street | Ann (round) | Office, 09:40 | Office, 11:55",
    ]
    expect tab.texts(css(".key-note")) == ["Key with Ann", "Key with Ann", "Key with Ann"]
  })
}

test "the itinerary follows cancellations, until one ordinary viewing is left" {
  play(() => {
    village = Village()
    (ann, ids) = (village.staff.ann, village.the_round())
    call_off(ann, ids[0])
    tab = ann.open_tab("/")
    expect itinerary(tab).first() == "10:15 Collect 2 keys from the office"
    expect tab.texts(css(".itinerary .badge")) == ["Changed", "Changed"]
    call_off(ann, ids[2])
    expect becomes_true(5s, () => itinerary(tab).is_empty())
    expect tab.texts(css(".news")) == [
      "It's no longer on a round.",
      "10:15 Collect the key from the office",
      "11:25 Return the key to the office",
    ]
  })
}

test "a key duty on a round says to keep the key and skip that home" {
  play(() => {
    village = Village()
    (ann, ids) = (village.staff.ann, village.the_round(monday))
    wait_until("09:41")
    call_off(ann, ids[1])
    expect itinerary(ann.open_tab("/")) == [
      "09:40 Collect 3 keys from the office",
      "10:00–10:30 Show 3 Mill Lane Then 45 minutes to get to 7 Quay Street",
      "10:35–11:05 Keep the key, and skip 5 Church Row",
      "11:15–11:45 Show 7 Quay Street",
      "11:55 Return 3 keys to the office",
    ]
  })
}

test "a viewing's screen shows its round, and offers each person just what they may do" {
  play(() => {
    village = Village()
    (staff, ids) = (village.staff, village.the_round())
    seen = [copy staff.ann, copy staff.bo, copy staff.manager].map(person => {
      tab = person.open_tab("/viewings/{ids[1]}")
      expect itinerary(tab) == as_reserved
      (tab.texts(css("main button, main .button")).join(", "), tab.screen().contains("Shah"))
    })

    expect seen == [
      ("Move the round, Cancel viewing, Cancel the whole round, Edit details", true),
      ("", false),
      ("Give the round to someone else", true),
    ]
  })
}

test "an agent cancels one viewing of a round, and then the whole of it" {
  play(() => {
    village = Village()
    (ann, _) = (village.staff.ann, village.the_round())
    tab = ann.open_tab("/")
    tab.click("5 Church Row")
    tab.click("Cancel viewing")
    expect tab.has_text(css("dialog"), "The round's other viewings keep their times")
    tab.click("Yes, cancel it")
    tab.click("3 Mill Lane")
    tab.click("Cancel the whole round")
    expect tab.has_text(css("dialog"), "That cancels 2 viewings, and releases their keys.")
    tab.click("Yes, cancel it")
    expect tab.address() == "/" and plans(ann).is_empty()
  })
}

test "an agent who is out on a round cancels the rest of it, and says that a key is at the office" {
  play(() => {
    village = Village()
    (ann, ids) = (village.staff.ann, village.the_round(monday))
    wait_until("10:00")
    tab = ann.open_tab("/viewings/{ids[0]}")
    tab.click("Cancel the rest of the round")
    expect tab.has_text(css("dialog"), "you'll have a key duty for each")
    tab.click("Yes, cancel it")
    tab.click("7 Quay Street")
    expect tab.screen().contains("Keep the key until the round is back, and skip this home.")
    expect not tab.screen().contains("A manager can")
    tab.click("The key is at the office")
    tab.click("Yes, it's there")
    expect itinerary(tab).last() == "11:55 Return 2 keys to the office"
  })
}

test "a manager gives a disabled account's round away from the list" {
  play(() => {
    village = Village()
    (staff, ids) = (village.staff, village.the_round())
    _ = team.reserve(staff.cy, village.farm, "12:00")
    set_disabled(staff, "Ann")
    tab = staff.manager.open_tab("/")
    expect becomes_true(
      5s,
      () => tab.texts(css(".attention td a")) == thrice("Give this round away"),
    )
    tab.click(css(".attention a[href='/viewings/{ids[2]}']"))
    tab.click("Give the round to someone else")
    tab.type("New agent", "Cy")
    tab.click("Give it to them")
    expect tab.has_text(css("dialog"), "Cy would be needed in two places.")
    tab.type("New agent", "Bo")
    tab.click("Give it to them")
    expect tab.is_visible("Bo's round of 3 homes") and plans(staff.bo).size == 3
    tab.click("My viewings")
    expect not tab.is_visible("Needs attention")
  })
}

fn add_homes(tab: BrowserTab, searches: [Str]) {
  for search in searches {
    tab.type("Add a home", search)
    tab.press_in("Add a home", "enter")
  }
}

test "an agent plans a round, is told what's in the way, and reserves it" {
  play(() => {
    staff = Village().staff
    _ = team.reserve(staff.bo, staff.quay, "14:00")
    tab = staff.ann.open_tab("/")
    tab.click("Plan a round")
    add_homes(tab, ["mill"])
    expect tab.is_visible("Add at least two homes to see the times that suit them all.")
    add_homes(tab, ["church", "quay"])
    tab.click("Tue 2 Mar")
    tab.type("Drive to 7 Quay Street", "5 min")
    expect tab.has_text(
      css(".empty"),
      "The drive from 5 Church Row to 7 Quay Street needs at least 10 minutes",
    )
    tab.type("Drive to 7 Quay Street", "10 min")
    expect starts(tab, "office").contains("11:50 11:55 15:00 15:05")

    tab.click("12:00, not possible")
    expect tab.has_text(css("dialog"), "7 Quay Street: The key would be out until 13:55")
    expect not tab.is_visible("Reserve round and keys")
    tab.click("Close")
    tab.click("10:00")
    expect itinerary(tab) == as_reserved
    tab.type("Buyer's name", "Ms Lund")
    tab.click("Reserve round and keys")
    expect tab.address() == "/" and itinerary(tab) == as_reserved and tab.is_visible("Ms Lund")
  })
}

test "a round's homes can be removed and put in another order, each with its own length" {
  play(() => {
    staff = Village().staff
    tab = staff.ann.open_tab("/new-round?day=2027-03-02")
    add_homes(tab, ["mill", "farm", "quay"])
    expect tab.value("Drive to Far Farm") == "40"
    tab.click("Remove Far Farm")
    tab.type("Length at 7 Quay Street", "45 min")
    handle = css("[aria-label='Move 7 Quay Street']")
    for key in ["space", "up", "space"] { tab.press_in(handle, key) }
    tab.type("Drive to 3 Mill Lane", "20 min")
    tab.click("10:00")
    tab.type("Buyer's name", "Ms Lund")
    tab.click("Reserve round and keys")
    expect keys_out(staff)
      == ["7 Quay Street: Ann 10:00, key 09:50–11:55", "3 Mill Lane: Ann 11:05, key 09:50–11:55"]
  })
}

test "a round on a day that kept an old travel time is planned with that, and warns of it" {
  play(() => {
    staff = Village().staff
    _ = team.reserve(staff.bo, staff.quay, "09:15", monday)
    wait_until("09:05")
    relist(staff, staff.quay, listing => listing.travel = 25)
    tab = staff.ann.open_tab("/new-round")
    add_homes(tab, ["mill", "quay"])
    expect tab.has_text(css(".alert"), "7 Quay Street is still planned with 10 minutes' travel")
    tab.type("Drive to 7 Quay Street", "10 min")
    tab.click("12:00")
    tab.type("Buyer's name", "Ms Lund")
    tab.click("Reserve round and keys")
    expect itinerary(tab).last() == "13:20 Return 2 keys to the office"
    expect tab.has_text(css(".itinerary .alert"), "the home is now 25 minutes from the office")
  })
}

test "an agent moves a round to another day" {
  play(() => {
    village = Village()
    (staff, ids) = (village.staff, village.the_round())
    _ = team.reserve(staff.bo, village.church, "14:00", wednesday)
    tab = staff.ann.open_tab("/viewings/{ids[1]}")
    tab.click("Move the round")
    expect tab.is_visible("3 Mill Lane, 5 Church Row and 7 Quay Street, now Tue 2 Mar from 10:00")
    tab.click("Wed 3 Mar")
    expect starts(tab, "office").contains("11:40 11:45 15:10")
    tab.click("11:45")
    tab.click("Move it here")
    expect tab.address() == "/viewings/{ids[1]}" and keys_out(staff).is_empty()
    expect plans(staff.ann) == thrice("office 11:25 > office 13:40")
  })
}

test "a round's screens fit a phone" {
  set_time_limit(3m)
  play(() => {
    village = Village()
    (ann, ids) = (village.staff.ann, village.the_round())
    tab = ann.open_tab("/")
    tab.resize(360, 740)
    paths: List<Text> = ["/", "/viewings/{ids[1]}", "/viewings/{ids[1]}/move-round", "/new-round"]
    expect paths.filter(path => {
      tab.visit(path)
      if path == "/new-round" { add_homes(tab, ["mill", "church", "farm"]) }
      tab.overflows_horizontally(css("html"))
    }) == []
  })
}

test "clicking and typing at random on a round's screens breaks nothing" {
  set_time_limit(3m)
  play(() => {
    village = Village()
    id = copy village.the_round()[1]
    tab = village.staff.ann.open_tab(each<Text>("/viewings/{id}", "/new-round"))
    if tab.address() == "/new-round" { add_homes(tab, ["mill", "church", "quay"]) }
    tab.run_random_steps(40)
  })
}
