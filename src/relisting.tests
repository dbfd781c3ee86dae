// What a new travel time does to rounds. homes.tests has what it does to other viewings.
import server/scenarios
import ./main { play }
import ./viewings
import ./testing/calendar { monday, wait_until }
import ./testing/samples { plan_of }
import ./testing/team { Village, call_off, relist, reserve_round }
import ./testing/told { flagged, is_nobody_flagged, plans, thrice }

with scenarios

test "a new travel time redraws and flags a round's keys at all its homes" {
  play(() => {
    village = Village()
    (staff, _) = (village.staff, village.the_round())
    relist(staff, staff.quay, listing => listing.travel = 15)
    expect plans(staff.ann) == thrice("office 09:40 > office 12:00")
    change = "travel time to 15 minutes. office 09:40 > office 11:55 => office 09:40 > office 12:00"
    expect flagged(staff.ann) == [
      "Office manager set 7 Quay Street's {change}",
      "Office manager set 7 Quay Street's {change}",
      "Office manager set the {change}",
    ]
    relist(staff, staff.mill, listing => listing.travel = 15)
    expect plans(staff.ann) == thrice("office 09:45 > office 12:00")
  })
}

test "a new travel time in the middle of a round flags nothing, and is refused if a drive would be too short" {
  play(() => {
    village = Village()
    (staff, ids) = (village.staff, village.the_round())
    expect relist(staff, village.church, listing => listing.travel = 30) fails e
      and e.message
        == "That doesn't suit Tue 2 Mar. The drive from 3 Mill Lane to 5 Church Row needs at least 10 minutes, and has 5. They're 20 and 30 minutes from the office."
    relist(staff, village.church, listing => listing.travel = 15)
    expect plans(staff.ann) == thrice("office 09:40 > office 11:55") and is_nobody_flagged(staff)
    call_off(staff.ann, ids[0])
    expect plans(staff.ann)[0] == "office 10:20 > office 11:55"
  })
}

test "a new travel time is refused if another of the round's keys, or its agent, would be late" {
  play(() => {
    village = Village()
    (staff, _) = (village.staff, village.the_round())
    (agent, home_id, start, reason) = each(
      (copy staff.bo, copy staff.mill, "12:15", "3 Mill Lane: The key would be out until 12:00"),
      (copy staff.ann, copy village.farm, "12:55", "Ann would be needed in two places."),
    )
    _ = team.reserve(agent, home_id, start)
    expect relist(staff, staff.quay, listing => listing.travel = 15) fails e
      and e.message.contains(reason)
    expect plans(staff.ann)[..3] == thrice("office 09:40 > office 11:55")
      and is_nobody_flagged(staff)
  })
}

test "two rounds that share their homes are redrawn together" {
  play(() => {
    village = Village()
    staff = village.staff
    _ = reserve_round(staff.ann, plan_of([copy staff.mill, copy staff.quay], [15]), "10:00")
    _ = reserve_round(
      each(staff.ann, staff.bo),
      plan_of([copy staff.quay, copy staff.mill], [15]),
      "11:45",
    )
    expect relist(staff, staff.quay, listing => listing.travel = 16) fails e and e.kind is :invalid
    for (travel, back, leaves) in [(15, "11:30", "11:30"), (5, "11:20", "11:40")] {
      relist(staff, staff.quay, listing => listing.travel = travel)
      expect Set.of(plans(staff.ann) + plans(staff.bo)).keys()
        == ["office 09:40 > office {back}", "office {leaves} > office 13:20"]
    }
  })
}

test "a round is left as it was if it's too late to replan that home's day" {
  play(() => {
    village = Village()
    (staff, ids) = (village.staff, village.the_round(monday))

    // Either the round has left, or that home's key has been out already.
    if each(true, false) {
      wait_until("09:40")
    } else {
      call_off(staff.ann, ids[0])
      _ = team.reserve(staff.bo, staff.quay, "09:15", monday)
      wait_until("09:05")
    }

    as_it_was = (plans(staff.ann), flagged(staff.ann))
    relist(staff, staff.quay, listing => listing.travel = each(15, 60))
    expect (plans(staff.ann), flagged(staff.ann)) == as_it_was
    expect staff.ann.send(Server.viewings.one(ids[2])).old_travel?.planned == 10
    call_off(staff.ann, ids[1])
  })
}

test "a round is redrawn though another of its homes' keys has been out already" {
  play(() => {
    village = Village()
    staff = village.staff
    _ = reserve_round(staff.ann, village.plan(), "14:00", monday)
    _ = team.reserve(staff.bo, staff.mill, "10:00", monday)
    wait_until("10:00")
    relist(staff, staff.quay, listing => listing.travel = 15)
    expect plans(staff.ann) == thrice("office 13:40 > office 16:00")
      and flagged(staff.bo).is_empty()
  })
}
