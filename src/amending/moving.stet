// Moving a viewing, or its whole round, to another time.
part of amending

export mutation move(user: User, edit db: State, edit tx: Tx, id: Text, wanted: Appointment) {
  require user.id == tx.user_id  // It always is, but this function's own proof has to be told.
  claim if succeeds { is_sound_once_cleared(old db, db, old tx) }

  placed = amendable(db, user, id, :move, tx.now)
  check_stands_alone(placed)
  save_move(edit db, edit tx, id, placed, wanted, none)
  if is_new_time(placed, wanted) { db.flags.remove((user.id, id)) }  // It was about the old time.
}

fn is_new_time(placed: Placed, wanted: Appointment) -> Bool {
  slot = placed.slot()
  wanted.date != placed.date or wanted.start != slot.start or wanted.end() != slot.end
}

// `start` is the first viewing's. If any is refused, the change fails and none is moved.
export mutation move_round(
  user: User,
  edit db: State,
  edit tx: Tx,
  id: Text,
  date: time.Date,
  start: Start,
) {
  require user.id == tx.user_id
  claim if succeeds { is_sound_once_cleared(old db, db, old tx) }

  round_id = round_of(amendable(db, user, id, :move, tx.now)).id
  viewings = access.round(db, round_id)
  stops = round_planner.stops_of(viewings)
  round = RoundPlanner(db, user.id, round_id, stops, date, tx.now).starting_at(start)
  if date == viewings[0].date and start == viewings[0].slot().start { return }

  for done, viewing in viewings {
    invariant is_partway(old db, db, old tx, viewings, done)
    invariant every it in viewings { has_same_flag(old db, db, (user.id, it.slot().id)) }

    spec between = db
    placed = amendable(db, user, viewing.slot().id, :move, tx.now)
    save_move(
      edit db,
      edit tx,
      viewing.slot().id,
      placed,
      stops[done].appointment(date, start),
      round,
    )
    proof round_steps.next_viewing(old db, between, db, old tx, viewings, done)
  }

  flags.clear_own(edit db.flags, user.id, viewings.map(viewing => viewing.slot().id))
}

fn save_move(
  edit db: State,
  edit tx: Tx,
  id: Str,
  placed: Placed,
  wanted: Appointment,
  round: Round?,
) {
  require round == placed.slot().round or is_new_time(placed, wanted)
  proved require access.is_only_place(db, id, placed) and placed.slot().agent_id == tx.user_id
  proved require placed.slot().purpose is :viewing
  claim if succeeds { is_step(old db, db, old tx, placed.home_id, id) }
  claim if succeeds { has_same_flag(old db, db, (tx.user_id, id)) }

  (slot, home_id) = (placed.slot(), placed.home_id)
  was = "{date_text(placed.date)} {span_text(slot.start, slot.end)}"
  cause = "{name_of(db, tx.user_id)} moved {was} to {date_text(wanted.date)} {wanted.span_text()}."

  if wanted.date != placed.date {
    left = Planner(db, tx.user_id, home_id, placed.date, tx.now).without_viewing(db, id)
    flags.save_day(edit db, edit tx, (placed.date, home_id), left, id, cause)
  }

  // The only slot with this id that the new day can have is the one that's moving.
  spec between = db
  spec target = slots_of(db.key_days.row((wanted.date, home_id)))
  prove every other in target { other.id != id or other == slot }
  day = Planner(db, tx.user_id, home_id, wanted.date, tx.now)
    .with_viewing(db, tx.members, id, wanted, round: round)
  prove every other in day.slots { other.agent_id == tx.user_id or target.has(other) }
  prove every other in target {
    other.agent_id == tx.user_id or other.purpose is :key_duty or day.slots.has(other)
  }

  flags.save_day(edit db, edit tx, (wanted.date, home_id), day, id, cause)
  proof fairness.steps_add_up(old db, between, db, old tx)
  spec moved = Slot { ..slot, start: wanted.start, end: wanted.end(), round }
  proof buyer_rules.one_slot_changes(old db, db, moved, (wanted.date, home_id))
}
