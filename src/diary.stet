// The whole office's day, with a lane for each home's key.
import time
import server/backend { Now, User }
import server/members { Members }
import ../share/instructions { Instructions }
import ../share/listing { Span }
import ./account { name_of }
import ./office { OfficeTime }
import ./state { Home, State, database }
import ./viewings { instructions_for }

// A viewing or a key duty, with nothing about its buyer.
pub data Visit {
  key id: Text,
  agent: Text,
  is_mine: Bool,
  is_flagged: Bool,
  is_agent_absent: Bool,
  instructions: Instructions,
}

// `holder` is whoever should have the key at this minute, if it's out on the lane's day.
pub data Lane {
  key home_id: Text,
  address: Text,
  travel: Int,
  hours: Span?,
  visits: List<Visit> = [],
  holder: Text? = none,
}

// `week` has the number of viewings on each day of the date's week, from Monday on.
pub data Diary { date: time.Date, now: OfficeTime, week: List<Int>, lanes: List<Lane> }

// The homes that have visits come first. With no date, it's today.
export query day(user: User, now: Now, date: time.Date?) -> Diary {
  (db, accounts) = (database.state(), database.members())
  clock = office.time_at(db, now)
  chosen = date else clock.date
  var lanes = List<Lane>()
  for row in db.homes.all() {
    (id, home) = (row.key(), row.value())
    if home.is_on_market or db.key_days.has((chosen, id)) {
      lanes.push(lane(db, accounts, user.id, id, home, chosen, clock))
    }
  }

  lanes.sort_by(it => (it.visits.is_empty(), it.visits.first()?.instructions.start else 0))
  week =
    List.filled_by(7, i => chosen.monday().plus_days(i).map(it => count_viewings(db, it)) else 0)
  Diary { date: chosen, now: clock, week, lanes }
}

fn count_viewings(db: State, date: time.Date) -> Int {
  db.key_days.all().under(date).values().sum(it => it.slots.count(slot => slot.purpose is :viewing))
}

pub fn lane(
  db: State,
  accounts: Members,
  user_id: Str,
  home_id: Str,
  home: Home,
  date: time.Date,
  clock: OfficeTime,
) -> Lane {
  var found = Lane {
    home_id,
    address: home.listing.address,
    travel: home.listing.travel,
    hours: if home.is_on_market { home.listing.hours_on(date) } else { none },
  }

  key_day = db.key_days.get((date, home_id)) else return found
  found.travel = key_day.terms.travel
  for duty in key_day.duties() {
    (slot, agent) = (duty.slot, name_of(db, duty.slot.agent_id))
    if duty.collect.at <= clock.on(date) < duty.give.at { found.holder = copy agent }
    found.visits.push(Visit {
      id: slot.id,
      agent,
      is_mine: slot.agent_id == user_id,
      is_flagged: db.flags.has((slot.agent_id, slot.id)),
      is_agent_absent: viewings.absences(accounts, duty, clock.on(date)).agent,
      instructions: instructions_for(db, duty),
    })
  }

  found
}
