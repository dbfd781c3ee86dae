import calls { Edit }
import tasks
import server/scenarios { checkpoint, count_files_containing, stored_rows, wait }
import ../share/booking { Buyer }
import ./amending
import ./main { play }
import ./reserving
import ./viewings
import ./testing/calendar { monday }
import ./testing/diaries { chain }
import ./testing/samples { appointment, buyer }
import ./testing/team { Team, call_off, offered }
import ./testing/told { flagged, plans }

with scenarios

test "a cancellation redraws and flags its neighbour, and nobody else" {
  play(() => {
    staff = Team()
    call_off(staff.ann, chain(staff)[0])
    expect plans(staff.ann).is_empty() and flagged(staff.ann).is_empty()
    expect flagged(staff.bo)
      == ["Ann cancelled 10:00–10:30. Ann 10:30 > Cy 11:00 => office 10:10 > Cy 11:00"]
    expect plans(staff.cy) == ["Bo 11:00 > office 11:50"] and flagged(staff.cy).is_empty()
  })
}

test "nobody cancels another's viewing, even a manager" {
  play(() => {
    staff = Team()
    id = copy chain(staff)[0]
    for other in [copy staff.bo, copy staff.manager] {
      expect other.send(Server.cancelling.offer(id)) is none
      expect other.send(Server.cancelling.cancel(Seen.of(offered(staff.ann, id)))) fails e
        and e.message == "You can cancel only your own viewings."
    }

    expect plans(staff.ann).size == 1
  })
}

test "the middle agent keeps a key duty, and is told when it lapses" {
  play(() => {
    staff = Team()
    ids = chain(staff)
    cancelling = Server.cancelling.cancel(Seen.of(offered(staff.bo, ids[1])))
    expect offered(staff.bo, ids[1]).leaves_key_duty
    staff.bo.send(cancelling)
    expect plans(staff.bo) == ["(Ann 10:30 > Cy 11:00)"]
    expect staff.bo.send(Server.viewings.one(ids[1])).buyer is none
    expect flagged(staff.ann).is_empty() and flagged(staff.cy).is_empty()
    expect staff.bo.send(cancelling) fails e
      and e.message == "That viewing has already been cancelled."

    call_off(staff.cy, ids[2])
    expect flagged(staff.bo) == ["Cy cancelled 11:00–11:30. Ann 10:30 > Cy 11:00 => nothing"]
    expect plans(staff.ann) == ["office 09:40 > office 10:50"] and flagged(staff.ann).size == 1
  })
}

test "an agent isn't left with a key duty that they weren't warned of" {
  play(() => {
    Team { ann, bo, cy, mill, .. } = Team()
    _ = team.reserve(ann, mill, "10:00")
    seen = Seen.of(offered(bo, team.reserve(bo, mill, "10:30")))
    _ = team.reserve(cy, mill, "11:00")
    expect bo.send(Server.cancelling.cancel(seen)) fails e and e.code == "changed_elsewhere"
    expect plans(bo) == ["Ann 10:30 > Cy 11:00"]
  })
}

test "a flag stays when its change is undone" {
  play(() => {
    Team { ann, bo, mill, .. } = Team()
    _ = team.reserve(ann, mill, "10:00")
    call_off(bo, team.reserve(bo, mill, "10:30"))
    expect flagged(ann)
      == ["Bo cancelled 10:30–11:00. office 09:40 > office 10:50 => office 09:40 > office 10:50"]
  })
}

test "cancelling after setting off leaves a key duty, and after the start is refused" {
  play(() => {
    Team { ann, bo, mill, quay, .. } = Team()
    (anns, bos) =
      (team.reserve(ann, mill, "10:00", monday), team.reserve(bo, quay, "10:00", monday))
    early = Seen.of(offered(bo, bos))
    wait(45m)
    call_off(ann, anns)
    expect plans(ann) == ["(office 09:40 > office 10:50)"]
    wait(15m)
    expect bo.send(Server.cancelling.offer(bos)) is none
    expect bo.send(Server.cancelling.cancel(early)) fails e
      and e.message == "That viewing has already started."
  })
}

test "one agent cancels as another reserves beside them, and the key is never stranded" {
  // A simulation of the whole server only tries a few orders, so each head start gets its own.
  (first, head_start) = (each(0, 1), 1ms * each(0..6))
  play(() => {
    Team { ann, bo, cy, mill, .. } = Team()
    _ = team.reserve(ann, mill, "10:00")
    seen = Seen.of(offered(bo, team.reserve(bo, mill, "10:30")))
    simulate(only: [], () => {
      statuses = tasks.map_index(2, i => {
        if i != first { _ = tasks.sleep(head_start) }
        if i == 0 { return bo.post_call(Server.cancelling.cancel(seen)).status() }
        cy.post_call(Server.reserving.reserve(mill, appointment("11:00"), buyer)).status()
      })

      expect statuses.count(status => status < 300) == 1
      expect plans(bo).size == plans(cy).size
    })
  })
}

test "cancelling clears an agent's own flag, unless they still have the handover to do" {
  play(() => {
    Team { ann, bo, cy, mill, .. } = Team()
    (anns, bos) = (team.reserve(ann, mill, "10:00"), team.reserve(bo, mill, "10:30"))
    _ = team.reserve(cy, mill, "11:00")
    call_off(bo, bos)
    expect flagged(bo).size == 1 and flagged(ann).size == 1
    call_off(ann, anns)
    expect flagged(ann).is_empty()
  })
}

test "a cancelled viewing's buyer is erased from the disk, and was never logged or mailed" {
  play(() => {
    (Team { ann, mill, .. }, since) = (Team(), checkpoint())
    id = team.reserve(ann, mill, "10:00")
    corrected = Buyer { ..buyer, name: "Ms Lund" }
    _ = ann.send(Server.amending.update_buyer(id, Edit.of(buyer, corrected)))
    expect count_files_containing(corrected.name) > 0
    call_off(ann, id)
    expect stored_rows("buyers").is_empty()

    // The reply to the correction is kept for a day, in case it's asked for again.
    wait(48h)
    for text in [buyer.name[..], corrected.name[..], buyer.contact[..]] {
      expect count_files_containing(text) == 0 and since.places_reached(text).is_empty()
    }
  })
}
