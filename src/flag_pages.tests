// What a flag says, which has to be true however many changes its agent has missed.
import test_tabs { css }
import time
import server/scenarios { TestClient }
import ../share/clock { date_text, span_text }
import ./amending
import ./main { play }
import ./reserving
import ./viewings
import ./testing/accounts { invited, rename }
import ./testing/calendar { at, monday, thursday, tuesday, wednesday }
import ./testing/diaries { chain }
import ./testing/samples { appointment, buyer, plan_of }
import ./testing/team { Team, acknowledge_all, call_off, give }
import ./testing/told { needing_attention }

with scenarios, test_tabs

// The title of each of an agent's flags, and then its lines after the cause. One that's struck out
// is in brackets.
fn card(agent: TestClient) -> List<Text> {
  tab = agent.open_tab("/")
  var struck = tab.texts(css(".flag del"))
  tab.texts(css(".flag h3, .flag p:not(.muted)")).map(line => {
    if struck.first() == line { "({struck.remove(0)})" } else { line }
  })
}

test "a viewing that comes back on another day isn't said to be as it was" {
  play(() => {
    staff = Team()
    id = team.reserve(staff.ann, staff.mill, "10:00")
    give(staff, id, "Bo")
    staff.bo.send(Server.amending.move(id, appointment("10:00", monday)))
    give(staff, id, "Ann")
    expect card(staff.ann) == [
      "3 Mill Lane, Mon 1 Mar, 10:00–10:30",
      "(Tue 2 Mar, 10:00–10:30 Show the buyer round)",
      "Mon 1 Mar, 10:00–10:30 Show the buyer round",
    ]
  })
}

test "a manager who takes a viewing back is shown the day that it's on now" {
  play(() => {
    staff = Team()
    id = team.reserve(staff.manager, staff.mill, "10:00")
    _ = team.reserve(staff.cy, staff.mill, "10:30")
    give(staff, id, "Bo")
    staff.bo.send(Server.amending.move(id, appointment("14:00", monday)))
    give(staff, id, "admin")
    expect card(staff.manager)[0] == "3 Mill Lane, Mon 1 Mar, 14:00–14:30"
  })
}

test "a handover to another colleague of the same name isn't said to be as it was" {
  play(() => {
    staff = Team()
    rename(staff.bo, "Sam")
    rename(staff.cy, "Sam", phone: "07700 900456")
    _ = team.reserve(staff.ann, staff.mill, "10:00")
    id = team.reserve(staff.bo, staff.mill, "10:30")
    acknowledge_all(staff.ann)
    give(staff, id, "Cy")
    expect card(staff.ann)[1..] == [
      "(10:30 Hand the key to Sam at the door)",
      "10:30 Hand the key to Sam at the door (someone else of that name) 07700 900456",
    ]
  })
}

test "a viewing that comes back as a key duty says so, and so does the duty's end" {
  play(() => {
    staff = Team()
    ids = chain(staff)
    give(staff, ids[1], "Ann")
    call_off(staff.ann, ids[1])
    give(staff, ids[1], "Bo")
    expect card(staff.bo)[1..] == [
      "(Tue 2 Mar, 10:30–11:00 Show the buyer round)",
      "Tue 2 Mar, 10:30–11:00 No visit, just mind the key",
    ]

    call_off(staff.cy, ids[2])
    expect card(staff.bo)[1..] == [
      "Your 10:30–11:00 viewing became a key duty, which has gone.",
      "You're no longer needed for 10:30–11:00.",
    ]
  })
}

test "a key duty that lapses unread isn't taken for its agent's viewing" {
  play(() => {
    staff = Team()
    (ids, (di, _)) = (chain(staff), invited("Di"))
    call_off(staff.bo, ids[1])
    _ = team.reserve(di, staff.mill, "15:00")
    give(staff, ids[1], "Di")
    call_off(staff.cy, ids[2])
    expect card(di) == [
      "3 Mill Lane, Tue 2 Mar, 10:30–11:00",
      "Your 10:30–11:00 key duty has gone.",
      "You're no longer needed for 10:30–11:00.",
    ]
    expect needing_attention(staff)
      == ["ring: Bo, 3 Mill Lane, Tue 2 Mar 10:30", "ring: Di, 3 Mill Lane, Tue 2 Mar 10:30"]
  })
}

test "a viewing that's given and taken away unread has its times" {
  play(() => {
    staff = Team()
    id = team.reserve(staff.ann, staff.mill, "10:00")
    give(staff, id, "Bo")
    give(staff, id, "Cy")
    expect card(staff.bo) == [
      "3 Mill Lane, Tue 2 Mar, 10:00–10:30",
      "Your 10:00–10:30 viewing has gone.",
      "You're no longer needed for 10:00–10:30.",
    ]
  })
}

test "a key duty that's left by its agent's own cancellation is named, though the viewing was flagged" {
  play(() => {
    staff = Team()
    _ = team.reserve(staff.ann, staff.mill, "10:00")
    bos = team.reserve(staff.bo, staff.mill, "10:30")
    cys = team.reserve(staff.cy, staff.mill, "11:00")
    call_off(staff.bo, bos)
    call_off(staff.cy, cys)
    expect card(staff.bo)[1] == "Your 10:30–11:00 viewing became a key duty, which has gone."
  })
}

test "a viewing that's lost twice has the time that its agent knew, and the one that they didn't" {
  play(() => {
    staff = Team()
    id = team.reserve(staff.ann, staff.mill, "10:00", monday)
    give(staff, id, "Bo")
    staff.bo.send(Server.amending.move(id, appointment("15:00")))
    give(staff, id, "Ann")
    give(staff, id, "Bo")
    expect card(staff.ann) == [
      "3 Mill Lane, Mon 1 Mar, 10:00–10:30",
      "Your 10:00–10:30 viewing has gone.",
      "You're no longer needed for 10:00–10:30.",
      "Your 15:00–15:30 viewing on Tue 2 Mar has gone.",
      "You're no longer needed for 15:00–15:30 on Tue 2 Mar.",
    ]
  })
}

const still_needed: List<Text> = [
  "3 Mill Lane, Tue 2 Mar, 10:30–11:00",
  "Your 10:30–11:00 key duty has gone.",
  "You're still needed there for 10:30–11:00.",
]

test "an agent who fills their own key duty is still needed, until that viewing goes too" {
  play(() => {
    staff = Team()
    call_off(staff.bo, chain(staff)[1])
    is_moved = each(false, true)
    id = team.reserve(staff.bo, staff.mill, if is_moved { "15:00" } else { "10:30" })
    if is_moved {
      staff.bo.send(Server.amending.move(id, appointment("10:30")))
    }

    expect card(staff.bo) == still_needed
    expect not staff.manager.open_tab("/").is_visible("Needs attention")

    give(staff, id, "Cy")
    expect card(staff.bo).count(it => it == "You're no longer needed for 10:30–11:00.") == 2
    expect needing_attention(staff)
      == List.filled(2, Text("ring: Bo, 3 Mill Lane, Tue 2 Mar 10:30"))
  })
}

test "an agent who is given the viewing that took their key duty's place is needed again" {
  play(() => {
    staff = Team()
    call_off(staff.bo, chain(staff)[1])
    id = team.reserve(invited("Di").0, staff.mill, "10:30")
    expect card(staff.bo) == still_needed[..2] + [Text("You're no longer needed for 10:30–11:00.")]
    expect needing_attention(staff) == ["ring: Bo, 3 Mill Lane, Tue 2 Mar 10:30"]

    give(staff, id, "Bo")
    expect card(staff.bo)[..3] == still_needed
    expect not staff.bo.open_tab("/").screen().contains("no longer needed")
    expect needing_attention(staff) == ["ring: Di, 3 Mill Lane, Tue 2 Mar 10:30"]
  })
}

test "a viewing on a round counts as still being needed, but one at its other home doesn't" {
  play(() => {
    staff = Team()
    id = team.reserve(staff.ann, staff.mill, "10:00", thursday)
    give(staff, id, "Bo")
    call_off(staff.bo, id)
    (home_ids, needed) = each(
      ([copy staff.mill, copy staff.quay], "You're still needed there for 10:00–10:30."),
      ([copy staff.quay, copy staff.mill], "You're no longer needed for 10:00–10:30."),
    )
    _ = staff.ann.send(
      Server.reserving.reserve_round(plan_of(home_ids, [10]), thursday, at("10:00"), buyer)
    )
    expect card(staff.ann)[2] == needed
  })
}

test "a flag keeps the heading that its agent knew, though the manager's list moves on" {
  play(() => {
    staff = Team()
    id = team.reserve(staff.ann, staff.mill, "10:00")
    give(staff, id, "Bo")
    staff.bo.send(Server.amending.move(id, appointment("14:00", wednesday)))
    give(staff, id, "Ann")
    give(staff, id, "Cy")
    acknowledge_all(staff.bo)
    expect needing_attention(staff) == ["ring: Ann, 3 Mill Lane, Tue 2 Mar 10:00"]

    _ = team.reserve(staff.ann, staff.mill, "10:00")
    expect card(staff.ann) == [
      "3 Mill Lane, Tue 2 Mar, 10:00–10:30",
      "Your 10:00–10:30 viewing has gone.",
      "You're still needed there for 10:00–10:30.",
      "Your 14:00–14:30 viewing on Wed 3 Mar has gone.",
      "You're no longer needed for 14:00–14:30 on Wed 3 Mar.",
    ]
    expect needing_attention(staff) == ["ring: Ann, 3 Mill Lane, Wed 3 Mar 14:00"]
  })
}

test "an agent is still needed if the times overlap, and not if they only touch" {
  play(() => {
    staff = Team()
    id = team.reserve(staff.ann, staff.mill, "10:00")
    give(staff, id, "Bo")
    give(staff, id, "Cy")
    call_off(staff.cy, id)
    again = team.reserve(staff.ann, staff.mill, "10:15")
    gone: Text = "Your 10:00–10:30 viewing has gone."
    (anns, bos): (Text, Text) =
      ("ring: Ann, 3 Mill Lane, Tue 2 Mar 10:00", "ring: Bo, 3 Mill Lane, Tue 2 Mar 10:00")
    expect card(staff.ann)[1..] == [gone, "You're still needed there for 10:15–10:45."]
    expect needing_attention(staff) == [copy bos]

    staff.ann.send(Server.amending.move(again, appointment(each("10:30", "09:30"))))
    expect card(staff.ann)[1..] == [gone, "You're no longer needed for 10:00–10:30."]
    expect needing_attention(staff) == [anns, bos]
  })
}

// What can happen to a viewing while it's with someone else. Some of it will be refused.
type Event = move(to_monday: Bool, is_longer: Bool) | cancel | swap_next_agent

// All that sets one of this test's viewings apart from another. `next_ids` are the viewings that
// follow it on Monday and on Tuesday.
data Facts { date: time.Date, span: Text, is_key_duty: Bool, next_agent_id: Text }

fn facts(staff: Team, id: Str, next_ids: [Text]) -> Facts? {
  viewing = staff.manager.send(Server.viewings.one(id)) catch refusal {
    expect refusal.kind is :not_found
    return none
  }

  next = staff.manager.send(Server.viewings.one(next_ids[viewing.date.weekday() - 1]))
  Facts {
    date: viewing.date,
    span: span_text(viewing.instructions.start, viewing.instructions.end),
    is_key_duty: viewing.instructions.is_key_duty,
    next_agent_id: next.agent_id,
  }
}

test "whatever an agent has missed, their flag has the facts, and says when none has changed" (
  events: [Event; 3],
  is_manager: Bool,
  is_in_a_chain: Bool,
) {
  set_time_limit(3m)
  play(() => {
    staff = Team()
    (owner, name) = if is_manager { (staff.manager, "admin") } else { (staff.ann, "Ann") }
    rename(staff.cy, "Sam")
    rename(invited("Di").0, "Sam")
    next_ids = [monday, tuesday].map(date => team.reserve(staff.cy, staff.mill, "10:35", date))
    id = team.reserve(owner, staff.mill, "10:00")
    if is_in_a_chain { _ = team.reserve(staff.cy, staff.mill, "09:30") }
    acknowledge_all(owner)
    known = facts(staff, id, next_ids) else never

    give(staff, next_ids[1], "Di")
    give(staff, id, "Bo")
    var next_agent = "Di"
    for event in events {
      match event {
        :move(to_monday, is_longer) => {
          (date, length) =
            (if to_monday { monday } else { tuesday }, if is_longer { 35 } else { 30 })
          _ = staff.bo.post_call(Server.amending.move(id, appointment("10:00", date, length)))
        }
        :cancel => if facts(staff, id, next_ids)?.is_key_duty == false { call_off(staff.bo, id) }
        :swap_next_agent => {
          next_agent = if next_agent == "Di" { "Cy" } else { "Di" }
          give(staff, next_ids[1], next_agent)
        }
      }
    }

    now = facts(staff, id, next_ids) else {
      expect card(owner).has("Your 10:00–10:30 viewing has gone.")
      return
    }

    give(staff, id, name)
    lines = card(owner)
    expect lines[0] == "3 Mill Lane, {date_text(now.date)}, {now.span}"
    expect lines.any(it => it.contains("back as it was")) == (now == known)
    expect lines.any(it => it.contains("No visit")) == now.is_key_duty
    expect lines.any(it => it.starts_with("({date_text(known.date)}, {known.span}"))
      == (Facts { ..now, next_agent_id: known.next_agent_id } != known)
    expect lines.any(it => it.starts_with("(10:35 Hand the key"))
      == (now.next_agent_id != known.next_agent_id)
  })
}
