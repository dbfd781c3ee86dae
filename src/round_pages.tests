// What the screens show of a round.
import test_tabs { BrowserTab, css }
import server/scenarios { becomes_true }
import ./cancelling { call_off }
import ./main { play }
import ./round_planner { Village }
import ./team { monday, wait_until }

with scenarios, test_tabs

fn itinerary(tab: BrowserTab) -> List<Text> { tab.texts(css(".itinerary li")) }

const as_reserved: List<Text> = [
  "09:40 Collect 3 keys from the office",
  "10:00–10:30 Show 3 Mill Lane Then 5 minutes to get to 5 Church Row",
  "10:35–11:05 Show 5 Church Row Then 10 minutes to get to 7 Quay Street",
  "11:15–11:45 Show 7 Quay Street",
  "11:55 Return 3 keys to the office",
]

test "My viewings shows a round as one itinerary, among the agent's other viewings" {
  play(() => {
    village = Village()
    (ann, _) = (village.staff.ann, village.the_round())
    _ = team.reserve(ann, village.farm, "12:55")
    tab = ann.open_tab("/")
    expect tab.texts(css("article h3")) == ["Your round of 3 homes", "Far Farm"]
    expect itinerary(tab) == as_reserved
    expect tab.is_visible("Mr Shah · 07700 900123") and tab.is_visible("4 viewings to come")
  })
}

test "the diary shows each key as out for the whole round" {
  play(() => {
    village = Village()
    _ = village.the_round(monday)
    wait_until("09:40")
    tab = village.staff.bo.open_tab("/diary")
    expect tab.texts(css("tbody td")).chunks(5).map(cells => cells.join(" | ")) == [
      "10:00–10:30 | 3 Mill Lane | Ann (round) | Office, 09:40 | Office, 11:55",
      "10:35–11:05 | 5 Church Row | Ann (round) | Office, 09:40 | Office, 11:55",
      "11:15–11:45 | 7 Quay Street | Ann (round) | Office, 09:40 | Office, 11:55",
    ]
    expect tab.texts(css(".key-note")) == ["Key with Ann", "Key with Ann", "Key with Ann"]
  })
}

test "the itinerary follows cancellations, until one ordinary viewing is left" {
  play(() => {
    village = Village()
    (ann, ids) = (village.staff.ann, village.the_round())
    call_off(ann, ids[0])
    tab = ann.open_tab("/")
    expect itinerary(tab).first() == "10:15 Collect 2 keys from the office"
    expect tab.texts(css(".itinerary .badge")) == ["Changed", "Changed"]
    call_off(ann, ids[2])
    expect becomes_true(5s, () => itinerary(tab).is_empty())
    expect tab.texts(css(".news")) == [
      "It's no longer on a round.",
      "10:15 Collect the key from the office",
      "11:25 Return the key to the office",
    ]
  })
}

test "a key duty on a round says to keep the key and skip that home" {
  play(() => {
    village = Village()
    (ann, ids) = (village.staff.ann, village.the_round(monday))
    wait_until("09:41")
    call_off(ann, ids[1])
    expect itinerary(ann.open_tab("/")) == [
      "09:40 Collect 3 keys from the office",
      "10:00–10:30 Show 3 Mill Lane Then 45 minutes to get to 7 Quay Street",
      "10:35–11:05 Keep the key, and skip 5 Church Row",
      "11:15–11:45 Show 7 Quay Street",
      "11:55 Return 3 keys to the office",
    ]
  })
}
