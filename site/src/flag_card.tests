// No scene can make a flag as an earlier release saved it, so these are its words alone.
import ../../share/listing { Span }
import ../../src/flags { Mark }

const tuesday = time.Date { year: 2027, month: 3, day: 2 }
const unknown = Loss { date: tuesday, start: none, end: none, kind: :unknown }

test "an older flag doesn't guess what was lost, or until when" {
  expect loss_lines(Loss { ..unknown, start: 630 }, tuesday)
    == ["Your 10:30 viewing or key duty has gone.", "You're no longer needed for 10:30."]
  expect loss_lines(unknown, tuesday) == [
    "A viewing or key duty of yours has gone, but its time wasn't saved.",
    "You're no longer needed there that day.",
  ]
}

test "an older flag with no time gives all its agent's times there that day" {
  still_needed: List<Span> = [Span { start: 600, end: 630 }, Span { start: 900, end: 930 }]
  expect loss_lines(Loss { ..unknown, still_needed }, tuesday)[1]
    == "You're still needed there for 10:00–10:30 and 15:00–15:30."
}

test "an older flag's title has as much of its time as was saved" {
  flag = ShownFlag {
    mark: Mark { viewing_id: "lost", revision: "1" },
    address: "3 Mill Lane",
    date: tuesday,
    start: none,
    end: none,
    cause: "",
    was: none,
    now: none,
    lost: [unknown],
  }

  expect title_of(flag) == "3 Mill Lane, Tue 2 Mar"
  expect title_of(ShownFlag { ..flag, start: 630 }) == "3 Mill Lane, Tue 2 Mar, 10:30"
}
