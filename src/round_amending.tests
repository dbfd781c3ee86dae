// Moving a round, and giving it away.
import server/scenarios
import ./amending
import ./main { play }
import ./people
import ./viewings
import ./testing/accounts { id_of, invited }
import ./testing/calendar { at, monday, wait_until, wednesday }
import ./testing/samples { buyer }
import ./testing/team { Village, assignments, call_off, give_round, move_round, set_disabled }
import ./testing/told { flagged, is_nobody_flagged, keys_out, needing_attention, plans, thrice }

with scenarios

test "a round moves to another day whole, or not at all" {
  play(() => {
    village = Village()
    (staff, ids) = (village.staff, village.the_round())
    _ = team.reserve(staff.bo, village.church, "14:00", wednesday)
    as_it_was = (keys_out(staff), keys_out(staff, wednesday))
    expect move_round(staff.ann, ids[0], "12:00", wednesday) fails e
      and e.message.starts_with("5 Church Row: The key would be out until 13:55")
    expect (keys_out(staff), keys_out(staff, wednesday)) == as_it_was

    move_round(staff.ann, ids[each(0, 2)], "11:45", wednesday)
    expect keys_out(staff, wednesday) == [
      "3 Mill Lane: Ann 11:45, key 11:25–13:40",
      "5 Church Row: Ann 12:20, key 11:25–13:40",
      "5 Church Row: Bo 14:00, key 13:40–14:50",
      "7 Quay Street: Ann 13:00, key 11:25–13:40",
    ]
    expect keys_out(staff).is_empty() and is_nobody_flagged(staff)
    expect staff.ann.send(Server.viewings.mine()).all(it => it.buyer == buyer)
  })
}

test "a round can move over its own old time, and keeps a gap that a cancellation left" {
  play(() => {
    village = Village()
    (staff, ids) = (village.staff, village.the_round())
    call_off(staff.ann, ids[1])
    move_round(staff.ann, ids[0], "11:15")
    expect keys_out(staff)
      == ["3 Mill Lane: Ann 11:15, key 10:55–13:10", "7 Quay Street: Ann 12:30, key 10:55–13:10"]
  })
}

test "moving a round to a different time clears its agent's flags on it" {
  play(() => {
    village = Village()
    (ann, ids) = (village.staff.ann, village.the_round())
    call_off(ann, ids[0])
    move_round(ann, ids[1], "10:35")
    expect flagged(ann).size == 2
    move_round(ann, ids[1], "10:40")
    expect flagged(ann).is_empty()
  })
}

test "only its agent moves a round, and only a manager gives it away" {
  play(() => {
    village = Village()
    (staff, ids) = (village.staff, village.the_round())
    expect move_round(each(staff.bo, staff.manager), ids[0], "14:00") fails e
      and e.kind is :forbidden
    giving = Server.amending.reassign_round(
      ids[0],
      assignments(staff.ann, ids),
      id_of(staff.manager, "Bo"),
    )
    expect staff.ann.send(giving) fails e and e.kind is :forbidden

    // Nor on the word of a screen from before it was moved.
    move_round(staff.ann, ids[0], "14:00")
    expect staff.manager.send(giving) fails e and e.message.contains("changed")
  })
}

test "a manager who has left can't give a round away" {
  play(() => {
    village = Village()
    (staff, ids, (di, di_id)) = (village.staff, village.the_round(), invited("Di", :manager))
    giving = Server.amending.reassign_round(ids[0], assignments(di, ids), id_of(di, "Bo"))
    staff.manager.send(Server.people.set_disabled(di_id, true))
    expect di.send(giving) fails e and e.kind is :signed_out
  })
}

test "a round can't be moved or given away from the minute that it leaves" {
  play(() => {
    village = Village()
    (staff, ids) = (village.staff, village.the_round(monday))
    wait_until("09:39")
    give_round(staff, ids, "Bo")
    wait_until("09:40")
    reason = "It's too late for that, as the key has already left the office."
    expect move_round(staff.bo, ids[2], "14:00") fails e and e.message == reason
    expect give_round(staff, ids, "Cy") fails e and e.message == reason
    set_disabled(staff, "Bo")
    expect needing_attention(staff).count(it => it.starts_with("late: Bo")) == 3
  })
}

test "a disabled account's round is marked and listed, and is given away whole or not at all" {
  play(() => {
    village = Village()
    (staff, ids) = (village.staff, village.the_round())
    _ = team.reserve(staff.cy, village.farm, "12:00")
    set_disabled(staff, "Ann")
    expect ids.all(id => staff.bo.send(Server.viewings.one(id)).absences.agent)
    listed: List<Text> = [
      "give round: Ann, 3 Mill Lane, Tue 2 Mar 10:00",
      "give round: Ann, 5 Church Row, Tue 2 Mar 10:35",
      "give round: Ann, 7 Quay Street, Tue 2 Mar 11:15",
    ]
    expect needing_attention(staff) == listed
    expect give_round(staff, ids, "Cy") fails e
      and e.message
        == "Cy would be needed in two places. The trip to Far Farm takes 11:00–13:30, counting travel."
    expect needing_attention(staff) == listed

    give_round(staff, ids, "Bo")
    expect plans(staff.bo) == thrice("office 09:40 > office 11:55") and flagged(staff.bo).size == 3
    expect staff.bo.send(Server.viewings.mine()).all(it => it.buyer == buyer)
    expect needing_attention(staff).is_empty()
  })
}

test "an agent whose round is given away is flagged, and no longer sees its buyer" {
  play(() => {
    village = Village()
    (staff, ids) = (village.staff, village.the_round())
    give_round(staff, ids, "Bo")
    expect flagged(staff.ann).size == 3 and plans(staff.ann).is_empty()
    expect ids.all(id => staff.ann.send(Server.viewings.one(id)).buyer is none)
  })
}
