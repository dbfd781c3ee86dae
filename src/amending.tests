import server/scenarios { wait }
import ./main { play }
import ./people
import ./viewings
import ./testing/accounts { id_of }
import ./testing/calendar { monday, wait_until }
import ./testing/diaries { bo_follows_ann_at_the_farm, chain }
import ./testing/samples { appointment, buyer }
import ./testing/team { Team, assignment, call_off, give, relist }
import ./testing/told { flagged, plans }

with scenarios

test "moving a viewing to another day redraws both days" {
  play(() => {
    staff = Team()
    ids = chain(staff)
    _ = team.reserve(staff.ann, staff.mill, "15:00", monday)
    staff.cy.send(Server.amending.move(ids[2], appointment("15:30", monday)))
    expect plans(staff.cy) == ["Ann 15:30 > office 16:20"]
    expect plans(staff.ann) == ["office 14:40 > Cy 15:30", "office 09:40 > Bo 10:30"]
    expect flagged(staff.bo) == [
      "Cy moved Tue 2 Mar 11:00–11:30 to Mon 1 Mar 15:30–16:00. Ann 10:30 > Cy 11:00 => Ann 10:30 > office 11:20",
    ]
    expect flagged(staff.ann).size == 1
      and staff.cy.send(Server.viewings.one(ids[2])).buyer == buyer
  })
}

test "a move that's refused changes neither day" {
  play(() => {
    staff = Team()
    ids = chain(staff)
    elsewhen = each(appointment("15:00"), appointment("15:00", monday))
    expect staff.bo.send(Server.amending.move(ids[1], elsewhen)) fails e
      and e.message.starts_with("That leaves 30 minutes between Ann's 10:00–10:30 viewing and Cy's")
    expect staff.cy.send(Server.amending.move(ids[2], appointment("18:00", monday))) fails _
    expect plans(staff.bo) == ["Ann 10:30 > Cy 11:00"] and flagged(staff.bo).is_empty()
  })
}

test "only its agent moves a viewing or edits its buyer, and only a manager gives it away" {
  play(() => {
    Team { manager, ann, bo, mill, .. } = Team()
    id = team.reserve(ann, mill, "10:00")
    editing = Server.amending.update_buyer(id, Edit.of(buyer, Buyer { ..buyer, name: "Ms Shah" }))
    for other in [copy bo, copy manager] {
      expect other.send(Server.amending.move(id, appointment("14:00"))) fails e
        and e.kind is :forbidden
      expect other.send(editing) fails e and e.kind is :forbidden
    }

    for agent in [copy ann, copy bo] {
      giving = Server.amending.reassign(assignment(agent, id), id_of(manager, "Bo"))
      expect agent.send(giving) fails e and e.kind is :forbidden
    }

    expect ann.send(editing).name == "Ms Shah"
    expect ann.send(editing) fails e and e.code == "changed_elsewhere"
  })
}

test "a viewing that's given away takes its buyer along, and all four agents are told" {
  play(() => {
    staff = Team()
    (ids, (di, _)) = (chain(staff), accounts.invited("Di"))
    give(staff, ids[1], "Di")
    cause = "Office manager gave Bo's 10:30–11:00 to Di."
    expect flagged(staff.ann) == ["{cause} office 09:40 > Bo 10:30 => office 09:40 > Di 10:30"]
    expect flagged(staff.bo) == ["{cause} Ann 10:30 > Cy 11:00 => nothing"]
    expect flagged(di) == ["{cause} nothing => Ann 10:30 > Cy 11:00"]
    expect flagged(staff.cy) == ["{cause} Bo 11:00 > office 11:50 => Di 11:00 > office 11:50"]
    expect di.send(Server.viewings.one(ids[1])).buyer == buyer
    expect staff.bo.send(Server.viewings.one(ids[1])).buyer is none
  })
}

test "a viewing isn't given to someone who is busy or has left, or from a stale screen" {
  play(() => {
    Team { manager, ann, bo, mill, quay, .. } = Team()
    id = team.reserve(ann, mill, "10:00")
    _ = team.reserve(bo, quay, "10:00")
    (seen, bo_id, cy_id) = (assignment(manager, id), id_of(manager, "Bo"), id_of(manager, "Cy"))
    manager.send(Server.people.set_disabled(cy_id, true))
    expect manager.send(Server.amending.reassign(seen, bo_id)) fails e
      and e.message.starts_with("Bo would be needed in two places.")
    expect manager.send(Server.amending.reassign(seen, cy_id)) fails e
      and e.message == "Choose someone who can sign in."
    manager.send(Server.people.invite("Di", "di@example.com", :agent))
    for nobody in [id_of(manager, "Di"), "unknown"] {
      expect manager.send(Server.amending.reassign(seen, nobody)) fails e
        and e.message == "Choose someone who can sign in."
    }

    ann.send(Server.amending.move(id, appointment("14:00")))
    expect manager.send(Server.amending.reassign(seen, bo_id)) fails e
      and e.code == "changed_elsewhere"
  })
}

test "a key duty can be given away but not moved, and nothing under way can be either" {
  play(() => {
    staff = Team()
    ids = chain(staff)
    call_off(staff.bo, ids[1])
    expect staff.bo.send(Server.amending.move(ids[1], appointment("10:35"))) fails e
      and e.message == "That viewing has been cancelled."
    expect staff.bo.send(Server.amending.update_buyer(ids[1], Edit.of(buyer, buyer))) fails e
      and e.message == "That viewing has been cancelled."
    give(staff, ids[1], "Ann")
    expect plans(staff.ann) == ["office 09:40 > self 10:30", "(self 10:30 > Cy 11:00)"]

    wait(24h + 40m)
    too_late = "It's too late for that, as the key has already left the office."
    expect give(staff, ids[0], "Bo") fails e and e.message == too_late
    expect staff.ann.send(Server.amending.move(ids[0], appointment("15:00"))) fails e
      and e.message == too_late
  })
}

test "moving a viewing to its own time, or giving it to its own agent, tells nobody" {
  play(() => {
    staff = Team()
    ids = chain(staff)
    staff.bo.send(Server.amending.move(ids[1], appointment("10:30")))
    give(staff, ids[1], "Bo")
    expect plans(staff.bo) == ["Ann 10:30 > Cy 11:00"]
    expect [staff.ann, staff.bo, staff.cy].all(agent => flagged(agent).is_empty())
    expect staff.bo.send(Server.viewings.one(ids[1])).buyer == buyer
  })
}

test "a viewing can be made longer without changing its start" {
  play(() => {
    Team { ann, mill, .. } = Team()
    id = team.reserve(ann, mill, "10:00")
    ann.send(Server.amending.move(id, appointment("10:00", length: 45)))
    expect plans(ann) == ["office 09:40 > office 11:05"]
  })
}

test "a viewing isn't given to someone who should have left the office for it already" {
  play(() => {
    staff = Team()
    id = bo_follows_ann_at_the_farm(staff)
    now = each("10:29", "10:30", "11:29")
    wait_until(now)
    if now == "10:29" {
      give(staff, id, "Cy")
      expect plans(staff.cy) == ["Ann 11:30 > office 13:00"]
      return
    }

    expect give(staff, id, "Cy") fails e
      and e.message
        == "It's too late for Cy to get there. They'd have had to leave the office at 10:30."
    give(staff, id, "Ann")
    expect plans(staff.ann) == ["office 10:00 > self 11:30", "self 11:30 > office 13:00"]
  })
}

test "a late key duty can go to whoever hands it the key, and not to whoever gets the key next" {
  play(() => {
    staff = Team()
    ids = chain(staff)
    call_off(staff.bo, ids[1])
    wait(24h + 70m)
    for name in ["Cy", "admin"] {
      expect give(staff, ids[1], name) fails e and e.message.ends_with("leave the office at 10:10.")
    }

    give(staff, ids[1], "Ann")
    expect plans(staff.ann) == ["office 09:40 > self 10:30", "(self 10:30 > Cy 11:00)"]
  })
}

test "it's the day's own travel time that says when it's too late to give a viewing away" {
  play(() => {
    staff = Team()
    _ = team.reserve(staff.ann, staff.mill, "10:00", monday)
    id = team.reserve(staff.bo, staff.mill, "10:30", monday)
    wait_until("09:45")
    relist(staff, listing => listing.travel = each(5, 60))
    wait_until("10:09")
    give(staff, id, "Cy")
    wait_until("10:10")
    expect give(staff, id, "Bo") fails e and e.message.ends_with("leave the office at 10:10.")
  })
}

test "an agent can still reserve or move to a handover that it's too late to be given" {
  play(() => {
    Team { ann, bo, mill, .. } = Team()
    _ = team.reserve(ann, mill, "10:00", monday)
    wait_until("10:29")
    bo.send(
      Server.amending.move(team.reserve(bo, mill, "10:35", monday), appointment("10:30", monday))
    )
    expect plans(bo) == ["Ann 10:30 > office 11:20"]
  })
}
