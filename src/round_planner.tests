// Reserving a round.
import calls { Edit }
import server/scenarios
import ../share/booking { Buyer }
import ./amending
import ./homes
import ./main { play }
import ./viewings
import ./testing/calendar { at, monday, wait_until }
import ./testing/samples { appointment, buyer, plan_of }
import ./testing/team { Team, Village, give, reserve_round }
import ./testing/told { is_nobody_flagged, keys_out, plans, thrice }

with scenarios

test "a round has all its keys from when it leaves until it's back, and its buyer is private" {
  play(() => {
    village = Village()
    (staff, ids) = (village.staff, village.the_round())
    expect plans(staff.ann) == thrice("office 09:40 > office 11:55")
    expect keys_out(staff) == [
      "3 Mill Lane: Ann 10:00, key 09:40–11:55",
      "5 Church Row: Ann 10:35, key 09:40–11:55",
      "7 Quay Street: Ann 11:15, key 09:40–11:55",
    ]
    for id in ids {
      expect staff.bo.send(Server.viewings.one(id)).buyer is none
      expect staff.ann.send(Server.viewings.one(id)).buyer == buyer
    }
  })
}

test "a round needs two to six different homes, and time for each drive" {
  play(() => {
    Village { staff, church, .. } = Village()
    (mill, quay) = (staff.mill, staff.quay)
    refusals: List<(RoundPlan, Text)> = [
      (
        plan_of([mill, church, quay], [5, 5]),
        "The drive from 5 Church Row to 7 Quay Street needs at least 10 minutes, and has 5. They're 20 and 10 minutes from the office.",
      ),
      (plan_of([mill], []), "A round takes in 2 to 6 homes."),
      (plan_of(List.filled(7, mill), List.filled(6, 5)), "A round takes in 2 to 6 homes."),
      (
        plan_of([mill, church, mill], [5, 5]),
        "3 Mill Lane: A round can't go to the same home twice.",
      ),
      (
        plan_of([mill, church], [7]),
        "5 Church Row: That viewing wouldn't start on a five-minute mark. Allow longer for the drive to it.",
      ),
    ]
    for (plan, reason) in refusals {
      expect reserve_round(staff.ann, plan, "10:00") fails e and e.message == reason
    }

    expect keys_out(staff).is_empty()
  })
}

test "each of a round's viewings follows the usual rules" {
  play(() => {
    village = Village()
    (ann, plan) = (village.staff.ann, village.plan())
    expect reserve_round(ann, plan, each("16:20", "17:00")) fails e
      and e.message.ends_with(": That day's viewing hours are 09:00–18:00.")
    wait_until("09:40")
    expect reserve_round(ann, plan, "10:00", monday) fails e
      and e.message == "3 Mill Lane: It's too late to get the key to the door by then."
    _ = reserve_round(ann, plan, "16:15")
    village.staff.manager.send(Server.homes.set_on_market(village.church, false))
    expect reserve_round(ann, plan, "10:00") fails e
      and e.message == "5 Church Row: This home is off the market."
  })
}

test "others get a round's keys only by the office, and its agent does nothing else meanwhile" {
  play(() => {
    village = Village()
    (Team { ann, bo, cy, mill, quay, .. }, _) = (village.staff, village.the_round())
    for (agent, start) in [(copy bo, "10:30"), (copy bo, "12:10"), (copy ann, "10:30")] {
      expect team.reserve(agent, mill, start) fails e
        and e.message.starts_with("The key would be out until 11:55 for ")
    }

    _ = team.reserve(bo, mill, "12:15")
    expect team.reserve(cy, quay, "09:05") fails e
      and e.message
        == "The key would be out until 09:45 for this viewing, and has to leave the office at 09:40 for Ann's 11:15–11:45 viewing. On a round, it isn't handed over at the door."
    _ = team.reserve(cy, quay, "09:00")
    expect team.reserve(ann, village.farm, "12:50") fails e
      and e.message.starts_with("You would be needed in two places. The round that goes to ")
    _ = team.reserve(ann, village.farm, "12:55")
    expect plans(bo) == ["office 11:55 > office 13:05"]
      and plans(cy) == ["office 08:50 > office 09:40"]
    expect is_nobody_flagged(village.staff)
  })
}

test "a round that one home refuses is reserved at none" {
  play(() => {
    village = Village()
    _ = team.reserve(village.staff.bo, village.staff.quay, "12:00")
    expect village.the_round() fails e
      and e.message.starts_with("7 Quay Street: The key would be out")
    expect keys_out(village.staff) == ["7 Quay Street: Bo 12:00, key 11:50–12:40"]
  })
}

test "one viewing of a round isn't moved or given away alone" {
  play(() => {
    village = Village()
    (staff, id) = (village.staff, copy village.the_round()[1])
    reason = "That viewing is on a round, which can only be moved or given away whole."
    expect staff.ann.send(Server.amending.move(id, appointment("15:00"))) fails e
      and e.message == reason
    expect give(staff, id, "Bo") fails e and e.message == reason
  })
}

test "a round's buyer is edited once for all its viewings, and for no other" {
  play(() => {
    village = Village()
    (ann, ids) = (village.staff.ann, village.the_round())
    _ = reserve_round(ann, village.plan(), "14:00")
    editing = Server.amending.update_buyer(ids[each(0, 2)], Edit.of(buyer, Buyer {
      ..buyer,
      name: "Ms Lund",
    }))

    expect village.staff.bo.send(editing) fails e and e.kind is :forbidden
    _ = ann.send(editing)
    expect ann.send(Server.viewings.mine())
        .filter_map(it => it.buyer.map(details => Text(details.name)))
      == thrice("Ms Lund") + thrice("Mr Shah")
  })
}
