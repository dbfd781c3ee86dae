import ./testing/calendar { at }

fn stop(start: Str, travel: Travel) -> TimedStop {
  TimedStop { start: at(start), end: at(start) + 30, travel }
}

test "four viewings in a village 20 minutes out take 175 minutes" {
  stops = ["10:00", "10:35", "11:10", "11:45"].map(start => stop(start, 20))
  expect first_rushed(stops) is none
  expect round_for("r", stops) == Round { id: "r", leaves: at("09:40"), back: at("09:40") + 175 }
}

test "a drive is at least five minutes, and at least the difference between the travel times" {
  (travel, too_soon, soon_enough) =
    each<(Travel, Str, Str)>((20, "11:09", "11:10"), (10, "11:14", "11:15"), (60, "11:44", "11:45"))
  stops = [stop("10:00", 20), stop("10:35", 20)].list()
  expect first_rushed(stops + [stop(too_soon, travel)]) == 2
  expect first_rushed(stops + [stop(soon_enough, travel)]) is none
}
