// What a change to a home's listing does to its viewings, and to the rounds that go there.
import server/scenarios { wait }
import ../share/clock { time_text }
import ../share/listing { Travel }
import ./homes
import ./main { play }
import ./viewings
import ./testing/calendar { monday, wait_until }
import ./testing/samples { hours, listing_at, plan_of }
import ./testing/team { Team, Village, call_off, relist, reserve_round }
import ./testing/told { flagged, is_nobody_flagged, plans, thrice }

with scenarios

test "a new travel time redraws and flags the viewings that are still to come" {
  play(() => {
    staff = Team()
    _ = team.reserve(staff.ann, staff.mill, "10:00")
    _ = team.reserve(staff.bo, staff.mill, "10:40")
    _ = team.reserve(staff.cy, staff.mill, "09:30", monday)
    relist(staff, listing => listing.price = 400_000)
    expect flagged(staff.bo).is_empty()

    wait(15m)
    relist(staff, listing => listing.travel = 5)
    expect flagged(staff.bo) == [
      "Office manager set the travel time to 5 minutes. Ann 10:40 > office 11:30 => office 10:35 > office 11:15",
    ]

    // Cy had already left with the key.
    expect plans(staff.cy) == ["office 09:10 > office 10:20"] and flagged(staff.cy).is_empty()
  })
}

test "a home isn't changed in a way that breaks a viewing" {
  play(() => {
    staff = Team()
    _ = team.reserve(staff.ann, staff.mill, "10:00")
    _ = team.reserve(staff.bo, staff.mill, "11:10")
    _ = team.reserve(staff.bo, staff.quay, "12:10")
    expect relist(staff, listing => listing.travel = 21) fails e
      and e.message.starts_with("That doesn't suit Tue 2 Mar. That leaves 40 minutes between Ann's")
    expect relist(staff, listing => listing.week[1] = each(none, hours(11, 18))) fails e
      and e.message
        == "That doesn't suit Tue 2 Mar. It would leave Ann's 10:00–10:30 viewing outside the viewing hours."
    call_off(staff.ann, staff.ann.send(Server.viewings.mine())[0].id)
    expect relist(staff, listing => listing.travel = 21) fails e
      and e.message.starts_with("That doesn't suit Tue 2 Mar. Bo would be needed in two places.")
    expect staff.bo.send(Server.homes.one(staff.mill)).listing == listing_at("3 Mill Lane")
  })
}

test "new hours needn't hold a viewing that has started, or a key duty" {
  play(() => {
    staff = Team()
    _ = team.reserve(staff.ann, staff.mill, "09:30", monday)
    _ = team.reserve(staff.bo, staff.mill, "10:00", monday)
    wait(29m)
    expect relist(staff, listing => listing.week[0] = hours(10, 18)) fails e
      and e.message.ends_with("Ann's 09:30–10:00 viewing outside the viewing hours.")
    wait(1m)
    relist(staff, listing => listing.week[0] = hours(10, 18))

    // Cy has set off, so cancelling leaves a key duty that's still to start.
    cys = team.reserve(staff.cy, staff.mill, "12:00", monday)
    wait(2h + 15m)
    call_off(staff.cy, cys)
    relist(staff, listing => listing.week[0] = none)
    expect plans(staff.cy) == ["(office 11:40 > office 12:50)"]
  })
}

test "today keeps its travel time if the key would have had to leave already" {
  play(() => {
    staff = Team()
    _ = (
      team.reserve(staff.ann, staff.mill, "09:30", monday),
      team.reserve(staff.ann, staff.mill, "09:30"),
    )
    relist(staff, listing => listing.travel = 45)
    expect plans(staff.ann) == ["office 09:10 > office 10:20", "office 08:45 > office 10:45"]
  })
}

test "a day that keeps its travel time needn't suit the new one" {
  play(() => {
    staff = Team()
    _ = team.reserve(staff.ann, staff.mill, "09:30", monday)
    _ = team.reserve(staff.bo, staff.mill, "10:40", monday)
    relist(staff, listing => listing.travel = 45)
    expect plans(staff.bo) == ["office 10:20 > office 11:30"]
  })
}

test "a day that kept its travel time doesn't stand in the way of a new price" {
  play(() => {
    staff = Team()
    early = team.reserve(staff.ann, staff.mill, "09:30", monday)
    relist(staff, listing => listing.travel = 45)
    _ = team.reserve(staff.bo, staff.mill, "15:00", monday)
    _ = team.reserve(staff.cy, staff.mill, "16:10", monday)
    call_off(staff.ann, early)
    relist(staff, listing => listing.price = 400_000)
    expect plans(staff.bo) == ["office 14:40 > office 15:50"] and flagged(staff.bo).is_empty()
  })
}

// A start from 09:25 on.
type Mark = Int where 0 <= it <= 40

test "whatever a day has been through, a new price or longer hours are saved and redraw nothing" (
  marks: [Mark; 3],
  travel: Travel,
  first_is_cancelled: Bool,
) {
  set_time_limit(2m)
  play(() => {
    staff = Team()
    agents = [copy staff.ann, copy staff.bo, copy staff.cy]
    first = team.reserve(staff.ann, staff.mill, "09:25", monday)
    relist(staff, listing => listing.travel = travel)
    for i, mark in marks {
      _ = team.reserve(
        agents[i],
        staff.mill,
        time_text(9 * 60 + 25 + mark * 10),
        monday,
      ) catch refusal {
        expect refusal.kind is :invalid
      }
    }

    if first_is_cancelled { call_off(staff.ann, first) }
    told = agents.map(agent => (plans(agent), flagged(agent)))
    relist(staff, listing => listing.price = 400_000)
    relist(staff, listing => listing.week[0] = hours(8, 20))
    expect agents.map(agent => (plans(agent), flagged(agent))) == told
  })
}

// ## Rounds

test "a new travel time redraws and flags a round's keys at all its homes" {
  play(() => {
    village = Village()
    (staff, _) = (village.staff, village.the_round())
    relist(staff, staff.quay, listing => listing.travel = 15)
    expect plans(staff.ann) == thrice("office 09:40 > office 12:00")
    change = "travel time to 15 minutes. office 09:40 > office 11:55 => office 09:40 > office 12:00"
    expect flagged(staff.ann) == [
      "Office manager set 7 Quay Street's {change}",
      "Office manager set 7 Quay Street's {change}",
      "Office manager set the {change}",
    ]
    relist(staff, staff.mill, listing => listing.travel = 15)
    expect plans(staff.ann) == thrice("office 09:45 > office 12:00")
  })
}

test "a new travel time in the middle of a round flags nothing, and is refused if a drive would be too short" {
  play(() => {
    village = Village()
    (staff, ids) = (village.staff, village.the_round())
    expect relist(staff, village.church, listing => listing.travel = 30) fails e
      and e.message
        == "That doesn't suit Tue 2 Mar. The drive from 3 Mill Lane to 5 Church Row needs at least 10 minutes, and has 5. They're 20 and 30 minutes from the office."
    relist(staff, village.church, listing => listing.travel = 15)
    expect plans(staff.ann) == thrice("office 09:40 > office 11:55") and is_nobody_flagged(staff)
    call_off(staff.ann, ids[0])
    expect plans(staff.ann)[0] == "office 10:20 > office 11:55"
  })
}

test "a new travel time is refused if another of the round's keys, or its agent, would be late" {
  play(() => {
    village = Village()
    (staff, _) = (village.staff, village.the_round())
    (agent, home_id, start, reason) = each(
      (copy staff.bo, copy staff.mill, "12:15", "3 Mill Lane: The key would be out until 12:00"),
      (copy staff.ann, copy village.farm, "12:55", "Ann would be needed in two places."),
    )
    _ = team.reserve(agent, home_id, start)
    expect relist(staff, staff.quay, listing => listing.travel = 15) fails e
      and e.message.contains(reason)
    expect plans(staff.ann)[..3] == thrice("office 09:40 > office 11:55")
      and is_nobody_flagged(staff)
  })
}

test "two rounds that share their homes are redrawn together" {
  play(() => {
    village = Village()
    staff = village.staff
    _ = reserve_round(staff.ann, plan_of([copy staff.mill, copy staff.quay], [15]), "10:00")
    _ = reserve_round(
      each(staff.ann, staff.bo),
      plan_of([copy staff.quay, copy staff.mill], [15]),
      "11:45",
    )
    expect relist(staff, staff.quay, listing => listing.travel = 16) fails e and e.kind is :invalid
    for (travel, back, leaves) in [(15, "11:30", "11:30"), (5, "11:20", "11:40")] {
      relist(staff, staff.quay, listing => listing.travel = travel)
      expect Set.of(plans(staff.ann) + plans(staff.bo)).keys()
        == ["office 09:40 > office {back}", "office {leaves} > office 13:20"]
    }
  })
}

test "a round is left as it was if it's too late to replan that home's day" {
  play(() => {
    village = Village()
    (staff, ids) = (village.staff, village.the_round(monday))

    // Either the round has left, or that home's key has been out already.
    if each(true, false) {
      wait_until("09:40")
    } else {
      call_off(staff.ann, ids[0])
      _ = team.reserve(staff.bo, staff.quay, "09:15", monday)
      wait_until("09:05")
    }

    as_it_was = (plans(staff.ann), flagged(staff.ann))
    relist(staff, staff.quay, listing => listing.travel = each(15, 60))
    expect (plans(staff.ann), flagged(staff.ann)) == as_it_was
    expect staff.ann.send(Server.viewings.one(ids[2])).old_travel?.planned == 10
    call_off(staff.ann, ids[1])
  })
}

test "a round is redrawn though another of its homes' keys has been out already" {
  play(() => {
    village = Village()
    staff = village.staff
    _ = reserve_round(staff.ann, village.plan(), "14:00", monday)
    _ = team.reserve(staff.bo, staff.mill, "10:00", monday)
    wait_until("10:00")
    relist(staff, staff.quay, listing => listing.travel = 15)
    expect plans(staff.ann) == thrice("office 13:40 > office 16:00")
      and flagged(staff.bo).is_empty()
  })
}
