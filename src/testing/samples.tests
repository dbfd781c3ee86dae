// Plain values for tests, which need no server.
import time
import server/private_rows { Private }
import ../../share/booking { Appointment, Buyer, Drive, RoundPlan, Stop }
import ../../share/instructions { Round }
import ../../share/listing { Hours, Listing }
import ../diary_rules { slots_of }
import ../key_day { KeyDay, Slot, Terms }
import ../state { SavedBuyer, State }
import ./calendar { at, tuesday }

pub fn hours(opens: Int, closes: Int) -> Hours {
  Hours {
    opens: time.TimeOfDay { hour: opens, minute: 0, second: 0, ms: 0 },
    closes: time.TimeOfDay { hour: closes, minute: 0, second: 0, ms: 0 },
  }
}

// A home that can be viewed from 09:00 to 18:00, except on Sundays.
pub fn listing_at(address: Str, travel: Int = 20) -> Listing {
  week = List.filled_by(7, weekday => if weekday < 6 { some(hours(9, 18)) } else { none })
  Listing {
    address,
    area: "Lewes",
    summary: "3-bed terrace",
    price: 425_000,
    notes: "",
    travel,
    week,
  }
}

pub const buyer = Buyer { name: "Mr Shah", contact: "07700 900123", notes: "" }

pub fn appointment(start: Str, date: time.Date = tuesday, length: Int = 30) -> Appointment {
  Appointment { date, start: at(start), length }
}

// Half an hour at each home.
pub fn plan_of(home_ids: [Text], drives: List<Drive>) -> RoundPlan {
  RoundPlan { stops: home_ids.map(home_id => Stop { home_id, length: 30 }), drives }
}

// The office is 20 minutes away, so a gap has to be at most 15 minutes or at least 40.
pub const terms = Terms { travel: 20, longest_wait: 15 }

// Its id is its agent's name and its start, as in "ann 10:00".
pub fn slot(agent_id: Str, start: Str, end: Str) -> Slot {
  Slot { id: "{agent_id} {start}", agent_id, start: at(start), end: at(end) }
}

// The same slot, on a round that's out between those times.
pub fn on_round(viewing: Slot, leaves: Str, back: Str) -> Slot {
  Slot { ..viewing, round: Round { id: "round", leaves: at(leaves), back: at(back) } }
}

// The buyers are kept in step with the viewings, as the mutations keep them.
pub fn set_day(edit db: State, home_id: Str, slots: List<Slot>) {
  for old_slot in slots_of(db.key_days.get((tuesday, home_id))) { db.buyers.remove(old_slot.id) }
  for viewing in slots {
    if viewing.purpose is :viewing { set_buyer(edit db, viewing.id, viewing.agent_id) }
  }

  db.key_days.put((tuesday, home_id), KeyDay { terms, slots })
}

pub fn set_buyer(edit db: State, viewing_id: Str, agent_id: Str, details: Buyer = buyer) {
  db.buyers.put(viewing_id, Private(agent_id, SavedBuyer { details }))
}
