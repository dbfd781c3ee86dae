import ./testing/calendar { at }
import ./testing/samples { on_round, slot, terms }

test "a gap suits the doorstep, the office or neither" {
  first = slot("ann", "10:00", "10:30")
  expect terms.route(first, slot("bo", each("10:30", "10:45"), "12:00")) == :door
  expect terms.route(first, slot("bo", each("10:00", "10:29", "10:46", "11:09"), "12:00")) is none
  expect terms.route(first, slot("bo", "11:10", "12:00")) == :office
}

test "the key goes through the office if either way would do" {
  nearby = Terms { travel: 5, longest_wait: 15 }
  expect nearby.route(slot("ann", "10:00", "10:30"), slot("bo", "10:40", "11:00")) == :office
}

test "each agent is told where to get the key and where to leave it" {
  slots = [
    slot("ann", "10:00", "10:30"), slot("bo", "10:40", "11:00"), slot("cy", "12:00", "12:30"),
  ]
  day = KeyDay { terms, slots }
  expect day.collect(0) == Handover { at: at("09:40") }
  expect day.give(0) == Handover { at: at("10:40"), agent_id: "bo" }
  expect day.collect(1) == Handover { at: at("10:40"), agent_id: "ann" }
  expect day.give(1) == Handover { at: at("11:20") }
  expect day.collect(2) == Handover { at: at("11:40") }
  expect day.give(2) == Handover { at: at("12:50") }

  // Ann waits ten minutes for Bo before she drives back, and Bo is expected from when she starts
  // to.
  expect day.outing(0) == Span { start: at("09:40"), end: at("11:00") }
  expect day.outing(1) == Span { start: at("10:20"), end: at("11:20") }
  expect day.is_under_way(1, at("10:30")) and not day.is_under_way(1, at("10:29"))
  expect day.is_under_way(2, at("11:40")) and not day.is_under_way(2, at("11:39"))
}

test "a round's key goes by the office, and is out for the whole round" {
  anns = on_round(slot("ann", "10:35", "11:05"), "09:40", "11:55")
  day = KeyDay {
    terms,
    slots: [slot("bo", "08:50", "09:20"), copy anns, slot("cy", "12:15", "12:45")],
  }

  expect day.duties().map(it => (it.collect, it.give))[1]
    == (Handover { at: at("09:40") }, Handover { at: at("11:55") })
  expect day.give(0) == Handover { at: at("09:40") }
    and day.collect(2) == Handover { at: at("11:55") }
  expect day.outing(1) == Span { start: at("09:40"), end: at("11:55") }
  expect day.is_under_way(1, at("09:40")) and not day.is_under_way(1, at("09:39"))

  agent = each("ann", "bo")
  expect terms.route(slot(agent, "08:50", each("09:21", "10:30")), anns) is none
  expect terms.route(anns, slot(agent, each("11:05", "12:14"), "13:00")) is none
}
