// Viewings that several files' scenes start from.
import time
import ../../share/booking { Buyer }
import ../homes
import ../reserving
import ./calendar { at, monday, thursday, wait_until, wednesday }
import ./samples { appointment, listing_at }
import ./team { Team, acknowledge_all, call_off }

// Ann, Bo and Cy are back to back at Mill Lane from 10:00, with no flags. Returns the three ids.
pub fn chain(staff: Team) -> [Text; 3] {
  ids = [
    team.reserve(staff.ann, staff.mill, "10:00"),
    team.reserve(staff.bo, staff.mill, "10:30"),
    team.reserve(staff.cy, staff.mill, "11:00"),
  ]

  acknowledge_all(staff.ann)
  acknowledge_all(staff.bo)
  ids
}

// Cancels Ann's 10:00 a minute after she was due to collect the key.
pub fn cancel_late(staff: Team, id: Str) {
  wait_until("09:41")
  call_off(staff.ann, id)
}

// Far Farm is an hour from the office. Today Ann has 11:00 there and Bo 11:30, whose id is
// returned.
pub fn bo_follows_ann_at_the_farm(staff: Team) -> Text {
  farm = staff.manager.send(Server.homes.add(listing_at("Far Farm", travel: 60)))
  _ = team.reserve(staff.ann, farm, "11:00", monday)
  team.reserve(staff.bo, farm, "11:30", monday)
}

// `shah` is the id of Mr Shah's viewing.
pub data Week { staff: Team, shah: Text }

// Ms Lund is with Bo on Tuesday. Mr Shah is with Ann on Tuesday, and Mrs Shaw on Wednesday.
pub fn Week.new() -> Week {
  staff = Team()
  lund = Buyer { name: "Ms Lund", contact: "07700 900456", notes: "" }
  shah = Buyer { name: "Mr Shah", contact: "07700 900123", notes: "cash buyer" }
  shaw = Buyer { name: "Mrs Shaw", contact: "shaw@example.com", notes: "" }
  _ = staff.bo.send(Server.reserving.reserve(staff.quay, appointment("09:30"), lund))
  _ = staff.ann.send(Server.reserving.reserve(staff.quay, appointment("14:00", wednesday), shaw))
  Week {
    shah: staff.ann.send(Server.reserving.reserve(staff.mill, appointment("10:00"), shah)),
    staff,
  }
}

// Returns the ids of Dr Okoro's two viewings.
pub fn reserve_for_okoro(staff: Team) -> List<Text> {
  plan = staff.plan()
  okoro = Buyer { name: "Dr Okoro", contact: "", notes: "" }
  staff.ann.send(Server.reserving.reserve_round(plan, thursday, at("10:00"), okoro))
}

// Cy reserves Mill Lane on each of the 53 days after Tuesday that it's open. Returns those days.
pub fn fill_mill_lane(staff: Team) -> List<time.Date> {
  days = List.filled_by(70, i => wednesday.plus_days(i) else never).filter(it => it.weekday() < 7)
  for date in days[..53] { _ = team.reserve(staff.cy, staff.mill, "10:00", date) }
  days[..53]
}
