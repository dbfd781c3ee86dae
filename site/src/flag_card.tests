// No scene can make a flag as an earlier release saved it, so these are its words alone.
const tuesday = time.Date { year: 2027, month: 3, day: 2 }
const unknown = Loss { date: tuesday, start: none, end: none, kind: :unknown }

test "an older flag doesn't guess what was lost, or until when" {
  expect loss_lines(Loss { ..unknown, start: 630 }, tuesday)
    == ["Your 10:30 viewing or key duty has gone.", "You're no longer needed for 10:30."]
  expect loss_lines(unknown, tuesday) == [
    "A viewing or key duty of yours has gone, but its time wasn't saved.",
    "You're no longer needed there that day.",
  ]
}
