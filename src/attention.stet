// What a manager has to see to, so that nobody is left waiting or comes for nothing.
import time
import server/backend { Now, Staff }
import server/members { Members }
import ../share/clock { Minute }
import ./access { Placed }
import ./account { name_of, phone_of }
import ./losses { can_stay_away, losses_in }
import ./office { OfficeTime }
import ./state { State, database }
import ./takers { can_be_given_away }
import ./viewings { stage_of }

// A disabled account has a viewing or key duty, or an agent hasn't read that they aren't needed.
pub type Concern =
  | viewing_to_give
  | duty_to_give
  | round_to_give
  | too_late_to_give(is_key_duty: Bool)
  | not_told(phone: Text)

// It has nothing about a buyer. `start` is none only for a flag that was saved without a time.
pub data Entry {
  concern: Concern,
  viewing_id: Text,
  agent_id: Text,
  agent: Text,
  address: Text,
  date: time.Date,
  start: Minute?,
}

// From today on, soonest first.
export query list(_manager: Staff, now: Now) -> List<Entry> {
  (db, accounts) = (database.state(), database.members())
  clock = office.time_at(db, now)
  accounts.list().items
    .flat_map(member => if member.disabled {
      left_behind(db, accounts, member.id, clock)
    } else {
      not_yet_told(db, member.id, clock.date)
    })
    .sorted_by(entry => (entry.date, entry.start else 0))
}

fn left_behind(db: State, accounts: Members, agent_id: Str, clock: OfficeTime) -> List<Entry> {
  access.viewings_of(db, agent_id, clock.date)
    .filter(placed => stage_of(placed, clock) is not :over)
    .map(placed => Entry {
      concern: concern_about(accounts, placed, clock),
      viewing_id: placed.slot().id,
      agent_id,
      agent: name_of(db, agent_id),
      address: access.home(db, placed.home_id).listing.address,
      date: placed.date,
      start: placed.slot().start,
    })
}

fn concern_about(accounts: Members, placed: Placed, clock: OfficeTime) -> Concern {
  is_key_duty = placed.slot().purpose is :key_duty
  if not can_be_given_away(accounts, placed, clock) { return :too_late_to_give(is_key_duty) }
  if placed.slot().round is not none { return :round_to_give }
  if is_key_duty { :duty_to_give } else { :viewing_to_give }
}

// An agent would come at the time that they last knew. If there's none, or its day has gone, they
// may still have seen the one that was taken from them.
fn not_yet_told(db: State, agent_id: Str, today: time.Date) -> List<Entry> {
  claim if succeeds {
    every entry in result { is_safe_to_pass_on(db, entry) }
  }

  var entries = List<Entry>()
  for row in db.flags.all().under(agent_id) {
    invariant every entry in entries { is_safe_to_pass_on(db, entry) }

    (viewing_id, flag) = (row.key().1, row.value())
    lost = losses_in(db, agent_id, viewing_id, flag)
        .first_where(it => today <= it.date and it.still_needed.is_empty())
      else continue
    entries.push(Entry {
      concern: :not_told(phone_of(db, agent_id)),
      viewing_id,
      agent_id,
      agent: name_of(db, agent_id),
      address: access.home(db, flag.home_id).listing.address,
      date: lost.date,
      start: lost.start,
    })
  }

  entries
}

// The entry is about something that its agent has lost, and they aren't needed there at that time.
spec fn is_safe_to_pass_on(db: State, entry: Entry) -> Bool {
  db.flags.row((entry.agent_id, entry.viewing_id)) is some(flag)
    and (any loss in losses_in(db, entry.agent_id, entry.viewing_id, flag) {
      (loss.date, loss.start) == (entry.date, entry.start)
        and can_stay_away(db, entry.agent_id, flag.home_id, loss)
    })
}
