import ./key_day { Handover }
import ./testing/calendar { at }
import ./testing/samples { on_round, slot, terms }

const day_before = -600

// Ann, Bo and Cy are back to back. Without Bo the gap is 30 minutes, which suits neither route.
fn chain() -> KeyDay {
  slots = [
    slot("ann", "10:00", "10:30"), slot("bo", "10:30", "11:00"), slot("cy", "11:00", "11:30"),
  ]
  KeyDay { terms, slots }
}

// A key duty is in brackets.
fn names(day: KeyDay) -> Text {
  day.slots
    .map(it => if it.purpose is :viewing { it.agent_id } else { "({it.agent_id})" })
    .join(" ")
}

test "a viewing has to fit both of its neighbours" {
  day = KeyDay { terms, slots: [slot("ann", "10:00", "10:30"), slot("cy", "12:00", "12:30")] }
  expect reserve(day, slot("bo", "10:20", "10:50"), day_before) fails Conflict.overlap(_, _)
  expect reserve(day, slot("bo", "10:50", "11:20"), day_before) fails Conflict.stranded(_, _)
  expect reserve(day, slot("bo", "11:10", "11:40"), day_before) fails Conflict.stranded(_, _)
  expect names(reserve(day, slot("bo", "11:15", "11:45"), day_before)) == "ann bo cy"
}

test "cancelling the first or the last viewing sends the key through the office" {
  expect cancel(chain(), 0, day_before).collect(0) == Handover { at: at("10:10") }
  expect cancel(chain(), 2, day_before).give(1) == Handover { at: at("11:20") }
}

test "cancelling the middle one leaves a key duty, until nobody needs it" {
  day = cancel(chain(), 1, day_before)
  expect names(day) == "ann (bo) cy"
  expect names(cancel(day, 0, day_before)) == "cy"
  expect names(cancel(day, 2, day_before)) == "ann"
  expect names(reserve(day, slot("di", "10:35", "10:55"), day_before)) == "ann di cy"
  expect names(reserve(day, slot("ann", "10:00", "10:45"), day_before)) == "ann cy"
  expect names(change_terms(day, Terms { ..terms, travel: 15 }, day_before)) == "ann cy"
}

test "a viewing that only touches a key duty doesn't take its place" {
  day = cancel(chain(), 1, day_before)
  expect names(reserve(day, Slot { ..day.slots[0], start: at("10:05") }, day_before))
    == "ann (bo) cy"
  expect names(reserve(day, Slot { ..day.slots[2], end: at("11:45") }, day_before)) == "ann (bo) cy"
}

test "the next agent can still drop out while a viewing is on, until its agent starts to wait" {
  day = KeyDay { terms, slots: chain().slots[..2] }
  expect names(cancel(day, 1, at("10:29"))) == "ann"
  expect names(cancel(day, 1, at("10:30"))) == "ann (bo)"
}

test "two key duties go together once there's time for the office" {
  day = reserve(chain(), slot("di", "11:30", "12:00"), day_before)
  expect names(cancel(cancel(day, 1, day_before), 2, day_before)) == "ann di"
}

test "an agent who has set off with the key keeps it, even with nobody after them" {
  day = KeyDay { terms, slots: [slot("ann", "10:00", "10:30")] }
  expect names(cancel(day, 0, at("09:39"))) == ""
  with_duty = cancel(day, 0, at("09:40"))
  expect names(with_duty) == "(ann)"
  expect reserve(with_duty, slot("bo", "10:10", "10:40"), at("09:45")) fails Conflict.overlap(_, _)
}

test "it's too late to fetch the key, or to meet someone who has left" {
  day = KeyDay { terms, slots: [slot("ann", "10:00", "10:30")] }
  expect names(reserve(day, slot("bo", "10:45", "11:15"), at("10:29"))) == "ann bo"
  expect reserve(day, slot("bo", "10:45", "11:15"), at("10:30")) fails Conflict.too_late
  expect names(reserve(day, slot("bo", "12:00", "12:30"), at("11:39"))) == "ann bo"
  expect reserve(day, slot("bo", "12:00", "12:30"), at("11:40")) fails Conflict.too_late
  expect reassign(day, 0, "bo", at("09:40")) fails Conflict.too_late
}

test "a viewing can't be moved out of the middle of a chain" {
  expect remove(chain(), "bo 10:30", day_before) fails Conflict.stranded(_, _)
}

test "a round's key is freed by a cancellation until the round leaves, and then by its agent" {
  day = KeyDay { terms, slots: [on_round(slot("ann", "11:15", "11:45"), "09:40", "12:05")] }
  expect reserve(day, slot("bo", "10:00", "10:30"), day_before) fails Conflict.not_back(_, _)
  expect names(cancel(day, 0, at("09:39"))) == ""
  with_duty = cancel(day, 0, at("09:40"))
  expect names(with_duty) == "(ann)" and with_duty.give(0) == day.give(0)
  expect reserve(with_duty, slot("bo", "10:05", "10:35"), at("09:41")) fails Conflict.not_back(_, _)
  expect names(release(with_duty, 0, at("09:41"))) == ""
}

type Choice = Int where 0 <= it <= 11

// This is the brief's rule, as it would be put to a new agent.
fn can_follow(earlier: Slot, later: Slot, travel: Int) -> Bool {
  gap: Int = later.start - earlier.end
  gap >= 0 and (gap <= 15 or gap >= travel + travel)
}

test "a viewing is accepted exactly when the brief's rule allows it" {
  travel = each(5, 20, 45)
  booked = [slot("ann", "10:00", "10:30"), slot("cy", "12:00", "12:30")]
  day = KeyDay { terms: Terms { travel, longest_wait: 15 }, slots: booked }
  for start in at("08:00")..at("15:00") by 5 {
    new = Slot { id: "new", agent_id: "bo", start, end: start + 30 }
    slots = (day.slots + [copy new]).sorted_by(it => it.start)
    fits = can_follow(slots[0], slots[1], travel) and can_follow(slots[1], slots[2], travel)
    expect fits != (reserve(day, new, day_before) fails _)
  }
}

test "as a chain of viewings is cancelled in any order, no key duty is kept without need" (
  gaps: [Choice; 8],
  order: [Choice; 8],
) {
  travel = each(20, 45)
  var day = KeyDay { terms: Terms { travel, longest_wait: 15 } }, start = at("09:00")
  for number, gap in gaps {
    day = reserve(day, Slot { id: "{number}", agent_id: "ann", start, end: start + 20 }, day_before)
    start += 20 + gap
  }

  for choice in order {
    viewings = day.slots.filter(it => it.purpose is :viewing)
    chosen = day.position(viewings[choice % viewings.size].id) else never
    day = cancel(day, chosen, day_before)
    for i, duty in day.slots {
      if duty.purpose is :viewing { continue }
      earlier = day.slots[..i].last_where(it => it.purpose is :viewing) else never
      later = day.slots[i..].first_where(it => it.purpose is :viewing) else never
      expect not can_follow(earlier, later, travel)
    }
  }

  expect day.slots.is_empty()
}
