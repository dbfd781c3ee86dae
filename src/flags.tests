import server/scenarios { kill, start }
import ./amending
import ./main { play }
import ./testing/calendar { at, tuesday, wednesday }
import ./testing/samples { appointment }
import ./testing/team { Team, give }
import ./testing/told { flagged }

with scenarios

test "only the agents whose handovers change are flagged" {
  play(() => {
    Team { ann, bo, cy, mill, .. } = Team()
    _ = team.reserve(ann, mill, "10:00")
    _ = team.reserve(cy, mill, "14:00")
    _ = team.reserve(bo, mill, "10:30")
    expect flagged(ann)
      == ["Bo reserved 10:30–11:00. office 09:40 > office 10:50 => office 09:40 > Bo 10:30"]
    expect flagged(bo).is_empty() and flagged(cy).is_empty()
  })
}

test "a flag outlasts a restart and other people's acknowledgements, but not its agent's" {
  play(() => {
    Team { manager, ann, bo, mill, .. } = Team()
    _ = team.reserve(ann, mill, "10:00")
    _ = team.reserve(bo, mill, "10:30")
    acknowledging = Server.flags.acknowledge(Seen.of(ann.send(Server.flags.mine())[0].mark))
    bo.send(acknowledging)
    manager.send(acknowledging)
    kill()
    start([])
    expect flagged(ann).size == 1
    ann.send(acknowledging)
    ann.send(acknowledging)
    expect flagged(ann).is_empty()
  })
}

test "acknowledging one change doesn't hide a newer one" {
  play(() => {
    Team { ann, bo, cy, mill, .. } = Team()
    _ = team.reserve(ann, mill, "10:00")
    _ = team.reserve(bo, mill, "10:30")
    seen = Seen.of(ann.send(Server.flags.mine())[0].mark)
    _ = team.reserve(cy, mill, "09:30")
    expect ann.send(Server.flags.acknowledge(seen)) fails e and e.message.contains("changed again")
    expect flagged(ann)
      == ["Cy reserved 09:30–10:00. office 09:40 > office 10:50 => Cy 10:00 > Bo 10:30"]
  })
}

test "an agent's second viewing flags their first" {
  play(() => {
    Team { ann, mill, .. } = Team()
    _ = team.reserve(ann, mill, "10:00")
    _ = team.reserve(ann, mill, "10:30")
    expect flagged(ann)
      == ["Ann reserved 10:30–11:00. office 09:40 > office 10:50 => office 09:40 > self 10:30"]
  })
}

test "flags come soonest first, and moving a viewing clears its own" {
  play(() => {
    Team { ann, bo, mill, .. } = Team()
    ids = ["16:00", "10:00", "13:00"].map(time => team.reserve(ann, mill, time))
    for time in ["16:30", "10:30", "13:30"] { _ = team.reserve(bo, mill, time) }
    ann.send(Server.amending.move(ids[2], appointment("12:55")))
    expect ann.send(Server.flags.mine()).map(it => it.mark.viewing_id) == [copy ids[1], copy ids[0]]
  })
}

test "a move to the time that a viewing already has doesn't clear its flag" {
  play(() => {
    Team { ann, bo, mill, .. } = Team()
    id = team.reserve(ann, mill, "10:00")
    _ = team.reserve(bo, mill, "10:30")
    ann.send(Server.amending.move(id, appointment("10:00")))
    expect flagged(ann)
      == ["Bo reserved 10:30–11:00. office 09:40 > office 10:50 => office 09:40 > Bo 10:30"]
  })
}

test "flags come soonest first, by their times now or else by what was lost" {
  play(() => {
    staff = Team()
    give(staff, team.reserve(staff.ann, staff.mill, "09:00", wednesday), "Cy")
    give(staff, team.reserve(staff.bo, staff.mill, "16:00"), "Ann")
    give(staff, team.reserve(staff.ann, staff.mill, "13:00"), "Cy")
    give(staff, team.reserve(staff.bo, staff.mill, "10:00"), "Ann")
    expect staff.ann.send(Server.flags.mine()).map(it => (it.date, it.start)) == [
      (tuesday, at("10:00")),
      (tuesday, at("13:00")),
      (tuesday, at("16:00")),
      (wednesday, at("09:00")),
    ]
  })
}
