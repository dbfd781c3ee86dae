// What happens around an account that has been disabled.
import server/scenarios
import ../share/clock { time_text }
import ./amending
import ./availability { Opening, Outlook }
import ./main { play }
import ./viewings
import ./testing/calendar { at, tuesday }
import ./testing/diaries { chain }
import ./testing/samples { appointment }
import ./testing/team { Team, call_off, give, set_disabled }
import ./testing/told { plans }

with scenarios

test "nobody reserves or moves to a handover with a disabled account" {
  play(() => {
    staff = Team()
    anns = team.reserve(staff.ann, staff.mill, "10:00")
    set_disabled(staff, "Ann")
    reason = "That needs a doorstep handover with Ann, whose account is disabled."
    openings = staff.bo.send(Server.availability.for_new(staff.mill, tuesday, 30)).openings
    for start in ["09:30", "10:30"] {
      expect team.reserve(staff.bo, staff.mill, start) fails e and e.message == reason
      expect openings.first_where(it => it.start == at(start))?.outlook == Outlook.refused(reason)
    }

    moving = Server.amending.move(team.reserve(staff.bo, staff.mill, "11:10"), appointment("10:30"))
    expect staff.bo.send(moving) fails e and e.message == reason
    give(staff, anns, "Cy")
    staff.bo.send(moving)
    expect plans(staff.bo) == ["Cy 10:30 > office 11:20"]
  })
}

fn meets(outlook: Outlook, name: Str) -> Bool {
  :free(preview) = outlook else return false
  plan = preview.instructions
  [plan.collect.party, plan.give.party].any(it => it is :colleague(_, whom) and whom == name)
}

// The minutes between one viewing and the next. The last two send the key through the office.
const gaps: [Int; 5] = [0, 5, 15, 40, 70]

type Gap = Int where 0 <= it < 5
type Place = Int where 0 <= it < 4

test "disabling someone takes away just the times that would meet them, until they're enabled" (
  spacing: [Gap; 4],
  cancelled: Place,
) {
  set_time_limit(2m)
  play(() => {
    staff = Team()
    agents = [copy staff.cy, copy staff.ann, copy staff.bo, copy staff.ann]
    var ids = List<Text>(), start = at("10:00")
    for i, gap in spacing {
      ids.push(team.reserve(agents[i], staff.mill, time_text(start)))
      start += 30 + gaps[gap]
    }

    call_off(agents[cancelled], ids[cancelled])
    before = times_offered(staff)
    set_disabled(staff, "Ann")
    after = times_offered(staff)
    for i, opening in before {
      if meets(opening.outlook, "Ann") {
        expect after[i].outlook is :refused(_)
      } else {
        expect (after[i].outlook is :refused(_)) == (opening.outlook is :refused(_))
      }
    }

    set_disabled(staff, "Ann", false)
    expect times_offered(staff) == before
  })
}

// The times for a new viewing of Bo's, and then those that his and Cy's could move to.
fn times_offered(staff: Team) -> List<Opening> {
  var openings = staff.bo.send(Server.availability.for_new(staff.mill, tuesday, 30)).openings
  for agent in [copy staff.bo, copy staff.cy] {
    for viewing in agent.send(Server.viewings.mine()) {
      if viewing.instructions.is_key_duty { continue }
      openings.append(agent.send(Server.availability.for_move(viewing.id, none, none)).openings)
    }
  }

  openings
}

test "a handover with a disabled account can't be moved, but can be left, given away or cancelled" {
  play(() => {
    staff = Team()
    _ = team.reserve(staff.ann, staff.mill, "10:00")
    id = team.reserve(staff.bo, staff.mill, "10:30")
    set_disabled(staff, "Ann")
    for wanted in [appointment("10:30"), appointment("10:35"), appointment("10:30", length: 45)] {
      expect staff.bo.send(Server.amending.move(id, wanted)) fails e
        and e.message.ends_with("Ann, whose account is disabled.")
    }

    give(staff, id, "Cy")
    expect plans(staff.cy) == ["Ann 10:30 > office 11:20"]
    if each(false, true) {
      call_off(staff.cy, id)
      expect plans(staff.cy).is_empty()
    } else {
      staff.cy.send(Server.amending.move(id, appointment("11:10")))
      expect plans(staff.cy) == ["office 10:50 > office 12:00"]
    }
  })
}

test "a colleague can reserve over a disabled account's key duty" {
  play(() => {
    staff = Team()
    call_off(staff.bo, chain(staff)[1])
    set_disabled(staff, "Bo")
    _ = team.reserve(staff.manager, staff.mill, "10:30")
    expect plans(staff.manager) == ["Ann 10:30 > Cy 11:00"]
  })
}
