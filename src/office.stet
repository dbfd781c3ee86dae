// The office's clock, which every time in the diary is on.
import calls { Seen }
import time
import tzdata
import server/backend { Now, Staff, Tx, User }
import ../share/clock { Minute, minute_of }
import ./state { State }

pub data OfficeTime { date: time.Date, minute: Minute }

pub fn time_at(db: State, now: Moment) -> OfficeTime {
  claim time_in(db.time_zone, now) == result

  time_in(db.time_zone, now) else panic("a zone is looked up before it's saved")
}

pub fn time_in(zone_name: Str, now: Moment) -> OfficeTime? {
  local = (try tzdata.load(zone_name)).to_local(now)
  OfficeTime { date: local.date, minute: minute_of(local.time) }
}

// Minutes since that date's midnight, as a key's day counts them.
pub fn OfficeTime.on(self, date: time.Date) -> Int {
  time.days_between(date, @date) * 1440 + @minute
}

pub data OfficeClock { time_zone: Text, now: OfficeTime }

export query clock(_user: User, db: State, now: Now) -> OfficeClock {
  OfficeClock { time_zone: db.time_zone, now: time_at(db, now) }
}

export query time_zones(_manager: Staff) -> List<Text> { tzdata.names() }

// Viewings keep their times on the wall clock. So on a day that has any, a change of zone would
// skip or replay handovers.
export mutation set_time_zone(
  _manager: Staff,
  edit db: State,
  edit tx: Tx,
  seen: Seen<Text>,
  time_zone: Text,
) {
  seen.check_unchanged(db.time_zone)
  there = time_in(time_zone, tx.now)
    else fail calls.invalid("There's no such time zone.", field: "time_zone")
  here = time_at(db, tx.now)
  (first, last) = if here.date < there.date {
    (here.date, there.date)
  } else {
    (there.date, here.date)
  }

  if there != here and first.through(last).any(date => db.key_days.count_under(date) > 0) {
    fail calls.invalid("There are viewings today. Change the time zone on a day that has none.")
  }

  db.time_zone = time_zone
}
