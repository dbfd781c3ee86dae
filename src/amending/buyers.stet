// Correcting a buyer's details.
part of amending

// A round's viewings all have the same buyer.
export mutation update_buyer(
  user: User,
  edit db: State,
  edit tx: Tx,
  id: Text,
  change: Edit<Buyer>,
) -> Buyer {
  placed = amendable(db, user, id, :edit_buyer, tx.now)
  details = change.over(access.buyer(db, user, id) else panic("each viewing has a buyer"))
  for viewing in access.whole_trip(db, placed) {
    slot = viewing.slot()
    if slot.purpose is :key_duty { continue }
    _ = amendable(db, user, slot.id, :edit_buyer, tx.now)
    db.buyers.put(slot.id, Private(user.id, SavedBuyer { details }))
  }

  details
}
