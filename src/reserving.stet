// Reserving a viewing, or a round of them, which reserves each key too.
import time
import server/backend { Now, Tx, User }
import server/private_rows { Private }
import ../share/booking { Appointment, Buyer, RoundPlan, Start }
import ../share/instructions { Round }
import ./access
import ./account { name_of }
import ./buyer_rules
import ./fairness
import ./flags
import ./key_day { Slot }
import ./planner { Planner }
import ./round_planner { RoundPlanner }
import ./soundness { is_sound, is_step }
import ./state { DayKey, SavedBuyer, State }

// Returns the new viewing's id.
export mutation reserve(
  edit db: State,
  edit tx: Tx,
  home_id: Text,
  wanted: Appointment,
  buyer: Buyer,
) -> Text {
  save_new(edit db, edit tx, home_id, wanted, none, buyer)
}

// Returns the new viewings' ids, in order. If any is refused, the change fails and none is saved.
export mutation reserve_round(
  edit db: State,
  edit tx: Tx,
  plan: RoundPlan,
  date: time.Date,
  start: Start,
  buyer: Buyer,
) -> List<Text> {
  claim if succeeds { is_sound(old db, db, old tx) }

  (round_id, stops) = (tx.new_id(), round_planner.stops_for(plan))
  round = RoundPlanner(db, tx.user_id, round_id, stops, date, tx.now).starting_at(start)
  var ids = List<Text>()
  for done, stop in stops {
    invariant is_sound(old db, db, old tx)
    invariant every i in done..stops.size {
      every key: DayKey {
        key.1 != stops[i].home_id or db.key_days.row(key) == (old db).key_days.row(key)
      }
    }

    spec between = db
    ids.push(save_new(edit db, edit tx, stop.home_id, stop.appointment(date, start), round, buyer))
    proof fairness.steps_add_up(old db, between, db, old tx)
  }

  ids
}

fn save_new(
  edit db: State,
  edit tx: Tx,
  home_id: Str,
  wanted: Appointment,
  round: Round?,
  buyer: Buyer,
) -> Text {
  claim if succeeds { is_step(old db, db, old tx, home_id, result) }

  id = tx.new_id()
  if access.find_viewing(db, id) is not none { panic("a new id isn't in the diary") }
  day = Planner(db, tx.user_id, home_id, wanted.date, tx.now)
    .with_viewing(db, tx.members, id, wanted, round: round)
  cause = "{name_of(db, tx.user_id)} reserved {wanted.span_text()}."
  flags.save_day(edit db, edit tx, (wanted.date, home_id), day, id, cause)
  db.buyers.insert(id, Private(tx.user_id, SavedBuyer { details: buyer }))
  spec added = Slot { id, agent_id: tx.user_id, start: wanted.start, end: wanted.end(), round }
  proof buyer_rules.one_slot_changes(old db, db, added, (wanted.date, home_id))
  id
}
