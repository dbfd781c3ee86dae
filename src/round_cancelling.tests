// Cancelling a round's viewings, before it leaves and after.
import calls { Seen }
import server/scenarios
import ./cancelling
import ./main { play }
import ./viewings
import ./testing/calendar { monday, wait_until }
import ./testing/samples { buyer, plan_of }
import ./testing/team { Team, Village, call_off, call_off_round, reserve_round, say_key_is_in }
import ./testing/told { flagged, keys_out, plans, thrice }

with scenarios

test "before it leaves, a round is worked out afresh, and its last viewing becomes an ordinary one" {
  play(() => {
    village = Village()
    (Team { ann, bo, cy, mill, .. }, ids) = (village.staff, village.the_round())
    call_off(ann, ids[0])
    expect plans(ann) == ["office 10:15 > office 11:55", "office 10:15 > office 11:55"]
    expect flagged(ann) == List.filled(
      2,
      Text(
        "Ann cancelled 10:00–10:30 at 3 Mill Lane. office 09:40 > office 11:55 => office 10:15 > office 11:55"
      ),
    )
    _ = team.reserve(bo, mill, "10:00")

    call_off(ann, ids[2])
    expect plans(ann) == ["office 10:15 > office 11:25"] and flagged(ann).size == 1
    _ = team.reserve(cy, village.church, "11:05")
    expect plans(cy) == ["Ann 11:05 > office 11:55"]
    expect ann.send(Server.viewings.one(ids[1])).buyer == buyer
  })
}

test "cancelling the middle viewing frees its key, and flags nothing" {
  play(() => {
    village = Village()
    (staff, ids) = (village.staff, village.the_round())
    call_off(staff.ann, ids[1])
    expect keys_out(staff)
      == ["3 Mill Lane: Ann 10:00, key 09:40–11:55", "7 Quay Street: Ann 11:15, key 09:40–11:55"]
    expect flagged(staff.ann).is_empty()
    expect team.reserve(staff.ann, village.church, "10:35") fails e and e.kind is :invalid
    _ = team.reserve(staff.bo, village.church, "10:35")
  })
}

test "cancelling the whole round leaves no viewing and no flag, and only its agent can" {
  play(() => {
    village = Village()
    (staff, ids) = (village.staff, village.the_round())
    if each(false, true) { call_off(staff.ann, ids[0]) }
    offer = staff.ann.send(Server.cancelling.round_offer(ids[1])) else never
    for other in [copy staff.bo, copy staff.manager] {
      expect other.send(Server.cancelling.round_offer(ids[1])) is none
      expect other.send(Server.cancelling.cancel_round(Seen.of(offer))) fails e
        and e.kind is :forbidden
    }

    call_off_round(staff.ann, ids[1])
    expect keys_out(staff).is_empty() and flagged(staff.ann).is_empty()
  })
}

test "a round isn't cancelled on the word of a screen from before it left" {
  play(() => {
    village = Village()
    (ann, ids) = (village.staff.ann, village.the_round(monday))
    offer = ann.send(Server.cancelling.round_offer(ids[0])) else never
    wait_until("09:40")
    expect ann.send(Server.cancelling.cancel_round(Seen.of(offer))) fails e
      and e.message.contains("has changed")
    expect plans(ann) == thrice("office 09:40 > office 11:55")
  })
}

test "once it has left, cancelling leaves a key duty, until that key is at the office" {
  play(() => {
    village = Village()
    (Team { ann, bo, quay, .. }, ids) = (village.staff, village.the_round(monday))
    wait_until(each("09:40", "09:41"))
    call_off(ann, ids[2])
    expect plans(ann)[2] == "(office 09:40 > office 11:55)"
    expect team.reserve(bo, quay, "10:00", monday) fails e and e.kind is :invalid
    say_key_is_in(ann, ids[2])
    _ = team.reserve(bo, quay, "10:00", monday)
    expect plans(ann) == ["office 09:40 > office 11:55", "office 09:40 > office 11:55"]
    expect flagged(ann).is_empty()
  })
}

test "the agent is free once nothing remains of the round" {
  play(() => {
    village = Village()
    (ann, ids) = (village.staff.ann, village.the_round(monday))
    wait_until("09:41")
    call_off_round(ann, ids[0])
    expect plans(ann) == thrice("(office 09:40 > office 11:55)")
    for id in ids {
      expect team.reserve(ann, village.farm, "12:50", monday) fails e
        and e.message.contains("two places")
      say_key_is_in(ann, id)
    }

    _ = team.reserve(ann, village.farm, "10:45", monday)
  })
}

test "cancelling the rest of a round leaves the viewing that has started" {
  play(() => {
    village = Village()
    (ann, ids) = (village.staff.ann, village.the_round(monday))
    wait_until("10:00")
    call_off_round(ann, ids[0])
    expect ann.send(Server.viewings.mine())
        .map(it => (it.instructions.is_key_duty, it.buyer is none))
      == [(false, false), (true, true), (true, true)]
    expect ann.send(Server.cancelling.round_offer(ids[0])) is none
  })
}

test "a round that's hemmed in on both sides can be cancelled in any order, and disturbs nobody" {
  play(() => {
    village = Village()
    Team { ann, bo, cy, mill, quay, .. } = village.staff
    homes: List<Text> = [mill, village.farm, quay]
    var ids = reserve_round(ann, plan_of(homes, [40, 50]), "11:50")
    for (home_id, earlier, later) in [(mill, "10:40", "15:20"), (quay, "10:50", "15:10")] {
      agent = if home_id == mill { bo } else { cy }
      for start in [earlier, later] { _ = team.reserve(agent, home_id, start) }
    }

    expect plans(ann) == thrice("office 11:30 > office 15:00")
    for i in [each(0..3), each(0..2), 0] { call_off(ann, ids.remove(i)) }
    expect plans(ann).is_empty() and told.is_nobody_flagged(village.staff)
  })
}
