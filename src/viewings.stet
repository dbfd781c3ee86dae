// Viewings as agents see them, each with its instructions for the key.
import time
import server/backend { Now, User }
import server/members { Members }
import ../share/booking { Buyer }
import ../share/instructions { Absences, Instructions, Step }
import ./access { Placed }
import ./account { is_disabled, name_of, phone_of }
import ./key_day { Duty, Handover, KeyDay, Slot }
import ./office { OfficeTime }
import ./old_travel { OldTravel }
import ./state { State, database }
import ./takers { can_be_given_away }

// A viewing is under way from when someone sets off or waits for it, and over once the key is
// passed on.
pub type Stage = to_come | under_way | started | over

// `buyer` is none for a key duty, and for someone who may not see it. `old_travel` is none once the
// viewing has started.
pub data Viewing {
  key id: Text,
  home_id: Text,
  address: Text,
  area: Text,
  date: time.Date,
  agent_id: Text,
  agent: Text,
  is_mine: Bool,
  is_flagged: Bool,
  stage: Stage,
  can_be_given_away: Bool,
  instructions: Instructions,
  absences: Absences,
  old_travel: OldTravel?,
  buyer: Buyer?,
}

export query mine(user: User, now: Now) -> List<Viewing> {
  list_own(database.state(), database.members(), user, now)
}

export query one(user: User, now: Now, id: Text) -> Viewing {
  look_up(database.state(), database.members(), user, now, id)
}

// The viewings and key duties on this one's round, in order. There are none if it isn't on one.
export query round(user: User, now: Now, id: Text) -> List<Viewing> {
  list_round(database.state(), database.members(), user, now, id)
}

// The user's viewings from today on, in order.
pub fn list_own(db: State, accounts: Members, user: User, now: Moment) -> List<Viewing> {
  clock = office.time_at(db, now)
  access.viewings_of(db, user.id, clock.date)
    .map(placed => shown(db, accounts, user, placed, clock))
    .sorted_by(viewing => (viewing.date, viewing.instructions.start))
}

pub fn look_up(db: State, accounts: Members, user: User, now: Moment, id: Str) -> Viewing {
  shown(db, accounts, user, access.viewing(db, user, id, :read), office.time_at(db, now))
}

pub fn list_round(db: State, accounts: Members, user: User, now: Moment, id: Str) -> List<Viewing> {
  shared = access.viewing(db, user, id, :read).slot().round else return []
  clock = office.time_at(db, now)
  access.round(db, shared.id).map(placed => shown(db, accounts, user, placed, clock))
}

pub fn shown(
  db: State,
  accounts: Members,
  user: User,
  placed: Placed,
  clock: OfficeTime,
) -> Viewing {
  (slot, home) = (placed.slot(), access.home(db, placed.home_id))
  (duty, now) = (placed.day.duty(placed.position), clock.on(placed.date))
  Viewing {
    id: slot.id,
    home_id: placed.home_id,
    address: home.listing.address,
    area: home.listing.area,
    date: placed.date,
    agent_id: slot.agent_id,
    agent: name_of(db, slot.agent_id),
    is_mine: slot.agent_id == user.id,
    is_flagged: db.flags.has((slot.agent_id, slot.id)),
    stage: stage_of(placed, clock),
    can_be_given_away: can_be_given_away(accounts, placed, clock),
    instructions: instructions_for(db, duty),
    absences: absences(accounts, duty, now),
    old_travel: if now < slot.start {
      old_travel.if_travel_differs(placed.day, home)
    } else {
      none
    },
    buyer: access.buyer(db, user, slot.id),
  }
}

pub fn stage_of(placed: Placed, clock: OfficeTime) -> Stage {
  now = clock.on(placed.date)
  if placed.day.give(placed.position).at <= now { return :over }
  if placed.slot().start <= now { return :started }
  if placed.day.is_under_way(placed.position, now) { :under_way } else { :to_come }
}

pub fn absences(accounts: Members, duty: Duty, now: Int) -> Absences {
  Absences {
    agent: now < duty.give.at and is_disabled(accounts, duty.slot.agent_id),
    giver: awaits_leaver(accounts, duty.slot, duty.collect, now),
    taker: awaits_leaver(accounts, duty.slot, duty.give, now),
  }
}

fn awaits_leaver(accounts: Members, slot: Slot, handover: Handover, now: Int) -> Bool {
  other = handover.agent_id else return false
  now < handover.at and other != slot.agent_id and is_disabled(accounts, other)
}

pub fn instructions_for(db: State, duty: Duty) -> Instructions {
  Instructions {
    start: duty.slot.start,
    end: duty.slot.end,
    is_key_duty: duty.slot.purpose is :key_duty,
    collect: step_for(db, duty.slot, duty.collect),
    give: step_for(db, duty.slot, duty.give),
    round: duty.slot.round,
  }
}

// A flag compares an agent's instructions to tell whether their duty has changed.
pub proof fn instructions_leave_nothing_out(db: State, one: Duty, other: Duty) {
  require one.slot.id == other.slot.id, one.slot.agent_id == other.slot.agent_id
  claim (instructions_for(db, one) == instructions_for(db, other)) == (one == other)
}

fn step_for(db: State, slot: Slot, handover: Handover) -> Step {
  at = handover.at
  match handover.agent_id {
    none => Step { at, party: :office }
    some(id) if id == slot.agent_id => Step { at, party: :same_agent }
    some(id) => Step { at, party: :colleague(id, name_of(db, id)), phone: phone_of(db, id) }
  }
}

// Key duties count too, since someone has to do them.
pub fn count_to_come(db: State, agent_id: Str, clock: OfficeTime) -> Int {
  access.viewings_of(db, agent_id, clock.date)
    .count(placed => placed.slot().start > clock.on(placed.date))
}
