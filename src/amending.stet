// What may be done to a viewing that's already reserved. The parts in amending/ then change its
// time, its agent or its buyer's details. One that's on a round changes with the rest of it, and
// any of their ids stands for them all.
import calls { Edit, Seen }
import time
import server/backend { Now, Tx, User }
import server/private_rows { Private }
import ../share/booking { Appointment, Buyer, Start }
import ../share/clock { date_text, span_text }
import ../share/instructions { Round }
import ./access { Placed, ViewingAction }
import ./account { name_of }
import ./buyer_rules
import ./diary_rules { slots_of }
import ./fairness
import ./flags
import ./key_day { Slot }
import ./office { OfficeTime }
import ./planner { Planner }
import ./releasing
import ./round_planner { RoundPlanner }
import ./round_steps { is_partway }
import ./soundness { has_same_flag, is_sound, is_sound_once_cleared, is_step }
import ./state { SavedBuyer, State }
import ./takers

// These are parts, and not modules, so that their calls keep the addresses that open tabs use.
part amending/moving, amending/giving, amending/buyers

// Once it's too late to come from the office, a viewing can only be given to `only_agent_id`, who
// has the key at its door.
pub data Allowed {
  may_move: Bool,
  may_reassign: Bool,
  only_agent_id: Text?,
  may_edit_buyer: Bool,
  may_release: Bool,
}

export query allowed(user: User, db: State, now: Now, id: Text) -> Allowed {
  (placed, clock) = (access.viewing(db, user, id, :read), office.time_at(db, now))
  in_time = takers.in_time(placed.day, placed.position, clock.on(placed.date))
  Allowed {
    may_move: may(user, placed, :move) and obstacle(placed, :move, clock) is none,
    may_reassign: may(user, placed, :reassign) and takers.has_time_to_give_away(placed, clock),
    only_agent_id: if in_time is :only(agent_id) { agent_id } else { none },
    may_edit_buyer: may(user, placed, :edit_buyer) and obstacle(placed, :edit_buyer, clock) is none,
    may_release: may(user, placed, :release) and releasing.obstacle(placed, clock) is none,
  }
}

fn may(user: User, placed: Placed, action: ViewingAction) -> Bool {
  access.viewing_refusal(user, placed.slot(), action) is none
}

// Cancelling and releasing have obstacles of their own, in their own files.
pub type Amendment = ViewingAction where it is :move | :reassign | :edit_buyer

fn obstacle(placed: Placed, action: Amendment, clock: OfficeTime) -> Str? {
  obstacles(
    action,
    is_key_duty: placed.slot().purpose is :key_duty,
    is_under_way: placed.day.is_under_way(placed.position, clock.on(placed.date)),
  )
}

table obstacles(action: Amendment, is_key_duty: Bool, is_under_way: Bool) -> Str? {
  :move or :edit_buyer | true | _    => "That viewing has been cancelled."
  :move or :reassign   | _    | true => "It's too late for that, as the key has already left the office."
  _                    | _    | _    => none
}

// Returns the viewing, if the user may do this to it now.
pub fn amendable(db: State, user: User, id: Str, action: Amendment, now: Moment) -> Placed {
  claim if succeeds { access.is_only_place(db, id, result) }
  claim if succeeds and action is :move | :edit_buyer {
    result.slot().agent_id == user.id and result.slot().purpose is :viewing
  }

  claim if succeeds and action is :reassign { access.is_manager(user) }

  placed = access.viewing(db, user, id, action)
  if obstacle(placed, action, office.time_at(db, now)) is some(reason) {
    fail calls.invalid(reason)
  }

  placed
}

pub fn check_stands_alone(placed: Placed) {
  claim succeeds == (placed.slot().round is none)

  if placed.slot().round is not none {
    fail calls.invalid("That viewing is on a round, which can only be moved or given away whole.")
  }
}

pub fn round_of(placed: Placed) -> Round {
  placed.slot().round else fail calls.invalid("That viewing isn't on a round.")
}
