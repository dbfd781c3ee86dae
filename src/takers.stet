// Who a viewing or key duty can still be given to, as its time comes near.
import server/members { Members }
import ./access { Placed }
import ./account { is_disabled }
import ./key_day { KeyDay }
import ./office { OfficeTime }

// Once it's too late to come from the office, there's only whoever hands over the key at the door.
pub type Takers = anyone | only(agent_id: Text) | nobody

// Who could be at the door in time for the slot at `i`. That may be its own agent.
pub fn in_time(day: KeyDay, i: Size, now: Int) -> Takers {
  require i < day.slots.size

  if now < day.outing(i).start { return :anyone }
  if day.collect(i).agent_id is some(giver) { :only(giver) } else { :nobody }
}

pub fn Takers.has(self, agent_id: Str) -> Bool {
  self is :anyone or (self is :only(id) and id == agent_id)
}

// Who could take it from its agent, going by the time alone.
fn other_takers(placed: Placed, clock: OfficeTime) -> Takers {
  now = clock.on(placed.date)
  if placed.day.is_under_way(placed.position, now) { return :nobody }
  takers = in_time(placed.day, placed.position, now)
  if takers is :only(id) and id == placed.slot().agent_id { :nobody } else { takers }
}

// This decides whether a manager has the button. It doesn't ask whether the colleague at the door
// is disabled. If they are, the button stays, with nobody to choose.
pub fn has_time_to_give_away(placed: Placed, clock: OfficeTime) -> Bool {
  other_takers(placed, clock) is not :nobody
}

// This does ask that. It decides what a key duty's screen and "Needs attention" say can be done.
pub fn can_be_given_away(accounts: Members, placed: Placed, clock: OfficeTime) -> Bool {
  match other_takers(placed, clock) {
    :anyone => true
    :only(agent_id) => not is_disabled(accounts, agent_id)
    :nobody => false
  }
}
