// What happens around an account that has been disabled.
import server/scenarios
import ./amending { give }
import ./availability { Outlook }
import ./key_day { at }
import ./main { play }
import ./people { id_of }
import ./team { Team, appointment, plans, tuesday }

with scenarios

pub fn set_disabled(staff: Team, name: Str, is_disabled: Bool = true) {
  staff.manager.send(Server.people.set_disabled(id_of(staff.manager, name), is_disabled))
}

test "nobody reserves or moves to a handover with a disabled account" {
  play(() => {
    staff = Team()
    anns = team.reserve(staff.ann, staff.mill, "10:00")
    set_disabled(staff, "Ann")
    reason = "That needs a doorstep handover with Ann, whose account is disabled."
    openings = staff.bo.send(Server.availability.for_new(staff.mill, tuesday, 30)).openings
    for start in ["09:30", "10:30"] {
      expect team.reserve(staff.bo, staff.mill, start) fails e and e.message == reason
      expect openings.first_where(it => it.start == at(start))?.outlook == Outlook.refused(reason)
    }

    moving = Server.amending.move(team.reserve(staff.bo, staff.mill, "11:10"), appointment("10:30"))
    expect staff.bo.send(moving) fails e and e.message == reason
    give(staff, anns, "Cy")
    staff.bo.send(moving)
    expect plans(staff.bo) == ["Cy 10:30 > office 11:20"]
  })
}
