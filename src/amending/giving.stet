// Giving a viewing or key duty, or its whole round, to another agent.
part of amending

// The viewing as the manager saw it when they chose someone for it.
pub data Assignment { id: Text, agent_id: Text, date: time.Date, start: Int, end: Int }

export mutation reassign(
  user: User,
  edit db: State,
  edit tx: Tx,
  seen: Seen<Assignment>,
  agent_id: Text,
) {
  require user.id == tx.user_id and user.role == tx.role
  claim if succeeds { is_sound(old db, db, old tx) }

  placed = amendable(db, user, seen.value.id, :reassign, tx.now)
  check_stands_alone(placed)
  seen.check_unchanged(assignment_of(placed))
  save_reassignment(edit db, edit tx, user, placed, agent_id)
}

// The manager has seen each of the round's viewings. If any is refused, none is given away.
export mutation reassign_round(
  user: User,
  edit db: State,
  edit tx: Tx,
  id: Text,
  seen: Seen<List<Assignment>>,
  agent_id: Text,
) {
  require user.id == tx.user_id and user.role == tx.role
  claim if succeeds { is_sound(old db, db, old tx) }

  viewings = access.round(db, round_of(amendable(db, user, id, :reassign, tx.now)).id)
  seen.check_unchanged(viewings.map(assignment_of))
  for done, viewing in viewings {
    invariant is_partway(old db, db, old tx, viewings, done)

    spec between = db
    placed = amendable(db, user, viewing.slot().id, :reassign, tx.now)
    save_reassignment(edit db, edit tx, user, placed, agent_id)
    proof round_steps.next_viewing(old db, between, db, old tx, viewings, done)
  }
}

fn assignment_of(placed: Placed) -> Assignment {
  Slot { id, agent_id, start, end, .. } = placed.slot()
  Assignment { id, agent_id, date: placed.date, start, end }
}

fn save_reassignment(edit db: State, edit tx: Tx, user: User, placed: Placed, agent_id: Str) {
  proved require user.id == tx.user_id and user.role == tx.role and access.is_manager(user)
  proved require access.is_only_place(db, placed.slot().id, placed)
  claim if succeeds {
    is_step(old db, db, old tx, placed.home_id, placed.slot().id)
  }

  (slot, id, date) = (placed.slot(), placed.slot().id, placed.date)
  if not (tx.members.get(agent_id) is some(member) and not member.disabled and not member.invited) {
    fail calls.invalid("Choose someone who can sign in.", field: "agent_id")
  }

  spec key = (date, placed.home_id)
  day = Planner(db, user.id, placed.home_id, date, tx.now).with_agent(db, id, agent_id)
  given =
    "{name_of(db, slot.agent_id)}'s {span_text(slot.start, slot.end)} to {name_of(db, agent_id)}"
  flags.save_day(
    edit db,
    edit tx,
    (date, placed.home_id),
    day,
    id,
    "{name_of(db, user.id)} gave {given}.",
  )
  if access.buyer(db, user, id) is some(details) {
    db.buyers.put(id, Private(agent_id, SavedBuyer { details }))
  }

  prove slot.purpose is :viewing or not buyer_rules.is_viewing(old db, id)
  proof buyer_rules.one_slot_changes(old db, db, Slot { ..slot, agent_id }, key)
}
