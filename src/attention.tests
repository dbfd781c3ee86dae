import server/scenarios { anonymous, wait }
import ./amending
import ./main { play }
import ./testing/calendar { monday, wait_until }
import ./testing/diaries { cancel_late, chain }
import ./testing/samples { appointment }
import ./testing/team { Team, acknowledge_all, call_off, give, say_key_is_in, set_disabled }
import ./testing/told { needing_attention }

with scenarios

test "a disabled account's viewing is listed until it's given away, or they're enabled" {
  play(() => {
    staff = Team()
    id = team.reserve(staff.ann, staff.mill, "10:00")
    expect needing_attention(staff).is_empty()
    set_disabled(staff, "Ann")
    expect needing_attention(staff) == ["give: Ann, 3 Mill Lane, Tue 2 Mar 10:00"]
    if each(true, false) { give(staff, id, "Cy") } else { set_disabled(staff, "Ann", false) }
    expect needing_attention(staff).is_empty()
  })
}

test "a disabled account's viewing is listed until it's over" {
  play(() => {
    staff = Team()
    _ = team.reserve(staff.ann, staff.mill, "10:00", monday)
    set_disabled(staff, "Ann")
    wait_until("10:49")
    expect needing_attention(staff).size == 1
    wait_until("10:50")
    expect needing_attention(staff).is_empty()
  })
}

test "an agent who is no longer needed is listed until they acknowledge it, or the day ends" {
  play(() => {
    staff = Team()
    give(staff, team.reserve(staff.ann, staff.mill, "10:00"), "Cy")
    listed: List<Text> = ["ring: Ann, 3 Mill Lane, Tue 2 Mar 10:00"]
    expect needing_attention(staff) == listed
    acknowledge_all(staff.cy)
    expect needing_attention(staff) == listed
    if each(true, false) {
      acknowledge_all(staff.ann)
    } else {
      wait_until("23:59")
      wait(24h)
      expect needing_attention(staff) == listed
      wait(1m)
    }

    expect needing_attention(staff).is_empty()
  })
}

test "only a manager gets the list" {
  play(() => {
    expect Team().bo.send(Server.attention.list()) fails e and e.kind is :forbidden
    expect anonymous().send(Server.attention.list()) fails e and e.kind is :signed_out
  })
}

test "both kinds come soonest first, with key duties, and without other flags" {
  play(() => {
    staff = Team()
    ids = chain(staff)
    call_off(staff.bo, ids[1])
    _ = team.reserve(staff.bo, staff.quay, "16:00", monday)
    give(staff, team.reserve(staff.cy, staff.quay, "09:00"), "admin")
    give(staff, team.reserve(staff.ann, staff.quay, "14:00"), "Cy")
    set_disabled(staff, "Bo")
    expect needing_attention(staff) == [
      "give: Bo, 7 Quay Street, Mon 1 Mar 16:00",
      "ring: Cy, 7 Quay Street, Tue 2 Mar 09:00",
      "give duty: Bo, 3 Mill Lane, Tue 2 Mar 10:30",
      "ring: Ann, 7 Quay Street, Tue 2 Mar 14:00",
    ]

    // His key duty lapses, which flags Ann's handover too.
    call_off(staff.cy, ids[2])
    expect needing_attention(staff).size == 3
    set_disabled(staff, "Bo", false)
    expect needing_attention(staff)[1] == "ring: Bo, 3 Mill Lane, Tue 2 Mar 10:30"
  })
}

test "someone who was given a viewing and lost it unread is listed with its time, once it's gone" {
  play(() => {
    staff = Team()
    id = team.reserve(staff.ann, staff.mill, "10:00")
    give(staff, id, "Bo")
    give(staff, id, "Cy")
    staff.cy.send(Server.amending.move(id, appointment("15:00", monday)))
    call_off(staff.cy, id)
    expect needing_attention(staff)
      == ["ring: Ann, 3 Mill Lane, Tue 2 Mar 10:00", "ring: Bo, 3 Mill Lane, Tue 2 Mar 10:00"]
  })
}

test "an agent who lost a viewing twice is listed for the day they knew, and then for the other" {
  play(() => {
    staff = Team()
    id = team.reserve(staff.ann, staff.mill, "10:00", monday)
    give(staff, id, "Bo")
    staff.bo.send(Server.amending.move(id, appointment("15:00")))
    give(staff, id, "Ann")
    acknowledge_all(staff.bo)
    expect needing_attention(staff).is_empty()
    give(staff, id, "Bo")
    expect needing_attention(staff) == ["ring: Ann, 3 Mill Lane, Mon 1 Mar 10:00"]
    wait(24h)
    expect needing_attention(staff) == ["ring: Ann, 3 Mill Lane, Tue 2 Mar 15:00"]
  })
}

test "an agent who ends their own key duty isn't listed" {
  play(() => {
    staff = Team()
    id = team.reserve(staff.ann, staff.mill, "10:00", monday)
    _ = team.reserve(staff.bo, staff.mill, "10:30", monday)
    cancel_late(staff, id)
    say_key_is_in(staff.ann, id)
    expect needing_attention(staff).is_empty()
  })
}

test "when it's too late to come from the office, a viewing is to be given only to a colleague at the door" {
  play(() => {
    staff = Team()
    (giver, is_giver_disabled, what) = each(
      (copy staff.ann, false, "give"),
      (copy staff.ann, true, "late"),
      (copy staff.bo, false, "late"),
    )
    _ = team.reserve(giver, staff.mill, "10:00", monday)
    _ = team.reserve(staff.bo, staff.mill, "10:30", monday)
    set_disabled(staff, "Bo")
    set_disabled(staff, "Ann", is_giver_disabled)
    for (now, expected) in [("10:09", "give"), ("10:10", what), ("10:30", "late")] {
      wait_until(now)
      expect needing_attention(staff).last() == "{expected}: Bo, 3 Mill Lane, Mon 1 Mar 10:30"
    }
  })
}
