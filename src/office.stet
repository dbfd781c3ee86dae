// The office's clock, which every time in the diary is on.
import time
import tzdata
import ../share/clock { Minute, minute_of }
import ./state { State }

pub data OfficeTime { date: time.Date, minute: Minute }

pub fn time_at(db: State, now: Moment) -> OfficeTime {
  zone = tzdata.load(db.time_zone) else panic("a zone is looked up before it's saved")
  local = zone.to_local(now)
  OfficeTime { date: local.date, minute: minute_of(local.time) }
}

// Minutes since that date's midnight, as a key's day counts them.
pub fn OfficeTime.on(self, date: time.Date) -> Int {
  time.days_between(date, @date) * 1440 + @minute
}
