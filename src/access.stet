// Who may see and do what. Queries and mutations get their rows from these functions, and don't
// test the user themselves. What's for managers alone takes `Staff` in place of `User`.

import calls
import time
import server/backend { User }
import server/private_rows
import ../share/booking { Buyer }
import ./key_day { KeyDay, Slot }
import ./roles
import ./round_times { TimedStop }
import ./state { DatedDuty, DayKey, Flag, Home, State }

pub fn is_manager(user: User) -> Bool { roles.with_rank(user.role) is :manager }

// Everyone in the office sees every home.
pub fn home(db: State, id: Str) -> Home {
  db.homes.get(id) else fail calls.not_found("There's no such home.")
}

// ## Viewings

// A viewing or a key duty, with the day that it's part of.
pub data Placed { date: time.Date, home_id: Text, day: KeyDay, position: Size }
  where position < day.slots.size

pub fn Placed.slot(self) -> Slot { @day.slots[@position] }

pub fn Placed.timed_stop(self) -> TimedStop {
  TimedStop { start: @slot().start, end: @slot().end, travel: @day.terms.travel }
}

pub fn find_viewing(db: State, id: Str) -> Placed? {
  claim if result is some(placed) { is_only_place(db, id, placed) }
  claim if result is none {
    every key: DayKey { not is_on_day(db, id, key) }
  }

  ((date, home_id), day) = try db.key_days.find(it => it.slot, id)
  position = try day.position(id)
  if not (every i, slot in day.slots { i == position or slot.id != id }) {
    panic("no id is on a day twice")
  }

  Placed { date, home_id, day, position }
}

pub spec fn is_on_day(db: State, id: Str, key: DayKey) -> Bool {
  db.key_days.row(key) is some(day) and (any slot in day.slots { slot.id == id })
}

// The slot with this id is saved just as `placed` has it, and nowhere else.
pub spec fn is_only_place(db: State, id: Str, placed: Placed) -> Bool {
  db.key_days.row((placed.date, placed.home_id)) == placed.day
    and (every i, slot in placed.day.slots { (slot.id == id) == (i == placed.position) })
    and placed.slot().id == id
    and (every key: DayKey {
      key == (placed.date, placed.home_id) or not is_on_day(db, id, key)
    })
}

pub type ViewingAction = read | cancel | move | edit_buyer | reassign | release

// Returns why the user may not do this, or none if they may. The page is told the answers, so it
// offers only what the server would allow.
pub fn viewing_refusal(user: User, slot: Slot, action: ViewingAction) -> Str? {
  claim if action is :cancel | :move | :release { (result is none) == (slot.agent_id == user.id) }

  viewing_rules(action, is_own: slot.agent_id == user.id, is_manager: is_manager(user))
}

// The first row that matches wins.
table viewing_rules(action: ViewingAction, is_own: Bool, is_manager: Bool) -> Str? {
  :read       | _     | _     => none
  :reassign   | _     | true  => none
  :reassign   | _     | false => "Only a manager can give a viewing to someone else."
  _           | true  | _     => none
  :cancel     | false | _     => "You can cancel only your own viewings."
  :move       | false | _     => "You can move only your own viewings."
  :edit_buyer | false | _     => "You can change only your own buyers' details."
  :release    | false | _     => "Only a key duty's own agent can say that the key is at the office."
}

pub fn viewing(db: State, user: User, id: Str, action: ViewingAction) -> Placed {
  placed =
    find_viewing(db, id) else fail calls.not_found("That viewing isn't in the diary any more.")
  if viewing_refusal(user, placed.slot(), action) is some(reason) { fail calls.forbidden(reason) }
  placed
}

// What's left of a round, in order.
pub fn round(db: State, round_id: Str) -> List<Placed> {
  claim are_placed_apart(db, result)

  viewings = db.key_days
    .all_with_key(it => it.round, round_id)
    .values()
    .flat_map(day => day.slots.filter(slot => slot.round?.id == round_id))
    .sorted_by(slot => slot.start)
    .map(slot => find_viewing(db, slot.id) else panic("it has just been listed"))
  if not are_at_different_homes(viewings) { panic("no round goes to a home twice") }
  viewings
}

pub fn are_at_different_homes(viewings: [Placed]) -> Bool {
  every i in 0..viewings.size {
    every j in 0..viewings.size { i == j or viewings[i].home_id != viewings[j].home_id }
  }
}

pub spec fn are_placed_apart(db: State, viewings: [Placed]) -> Bool {
  are_at_different_homes(viewings)
    and (every placed in viewings { is_only_place(db, placed.slot().id, placed) })
}

// This viewing, and any others on its round.
pub fn whole_trip(db: State, placed: Placed) -> List<Placed> {
  if placed.slot().round is some(shared) { round(db, shared.id) } else { [copy placed] }
}

// Everyone in the office may know where a colleague is going.
pub fn viewings_of(db: State, agent_id: Str, first_date: time.Date) -> List<Placed> {
  var found = List<Placed>()
  for row in db.key_days.all_by(it => it.agent).under(agent_id).from((Text(agent_id), first_date)) {
    ((date, home_id), day) = (row.key(), row.value())
    for position, slot in day.slots {
      if slot.agent_id == agent_id { found.push(Placed { date, home_id, day, position }) }
    }
  }

  found
}

pub fn own_duty(db: State, user: User, viewing_id: Str) -> DatedDuty? {
  placed = try find_viewing(db, viewing_id)
  if placed.slot().agent_id != user.id { return none }
  DatedDuty { date: placed.date, duty: placed.day.duty(placed.position) }
}

// Each comes with its viewing's id.
pub fn own_flags(db: State, user: User) -> List<(Text, Flag)> {
  db.flags.all().under(user.id).map(row => (row.key().1, row.value()))
}

// This is the only way to a buyer's details, as main.stet claims.
pub fn buyer(db: State, user: User, viewing_id: Str) -> Buyer? {
  claim if result is not none {
    db.buyers.row(viewing_id)?.owner == user.id or user.role >= roles.Role.manager.rank()
  }

  claim if is_manager(user) { (result is none) == (db.buyers.row(viewing_id) is none) }

  stored = try db.buyers.get(viewing_id)
  reader_id = if is_manager(user) { stored.owner } else { user.id }
  stored.read(private_rows.read_as(reader_id))?.details
}
