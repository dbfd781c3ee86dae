// Reserving a viewing, which reserves the key with it.
import server/backend { Now, Tx, User }
import server/private_rows { Private }
import ../share/booking { Appointment, Buyer }
import ./access
import ./account { name_of }
import ./flags
import ./planner { Planner }
import ./state { SavedBuyer, State }

// Returns the new viewing's id.
export mutation reserve(
  edit db: State,
  edit tx: Tx,
  home_id: Text,
  wanted: Appointment,
  buyer: Buyer,
) -> Text {
  id = tx.new_id()
  if access.find_viewing(db, id) is not none { panic("a new id isn't in the diary") }
  day = Planner(db, tx.user_id, home_id, wanted.date, tx.now)
    .with_viewing(db, tx.members, id, wanted)
  cause = "{name_of(db, tx.user_id)} reserved {wanted.span_text()}."
  flags.save_day(edit db, edit tx, (wanted.date, home_id), day, id, cause)
  db.buyers.insert(id, Private(tx.user_id, SavedBuyer { details: buyer }))
  id
}
