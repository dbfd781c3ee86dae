// Proves that the four queries which show a buyer give away nothing about another agent's. Nothing
// calls this code. access.tests tries every other route in the same way.
import time
import server/backend { Now, User }
import server/members { Members }
import server/private_rows { Private }
import ../share/booking { Buyer }
import ./access
import ./finding
import ./roles { Role }
import ./state { SavedBuyer, State }
import ./viewings { Viewing }

pub type Query = one(id: Text) | round(id: Text) | mine

type Outcome<T, E> = replied(T) | refused(E)

fn outcome<T, E>(ask: fn() -> T fails E) -> Outcome<T, E> {
  :replied(ask() catch refusal { return :refused(refusal) })
}

fn reply_to(db: State, accounts: Members, user: User, now: Now, asked: Query) -> List<Viewing> {
  match asked {
    :one(id) => [viewings.look_up(db, accounts, user, now, id)]
    :round(id) => viewings.list_round(db, accounts, user, now, id)
    :mine => viewings.list_own(db, accounts, user, now)
  }
}

// Whoever another agent's buyer is, an agent gets the same reply, or the same refusal.
pub fn buyer_changes_no_reply(
  edit db: State,
  accounts: Members,
  user: User,
  now: Now,
  asked: Query,
  viewing_id: Str,
  details: Buyer,
) -> ProofOnly<Bool> fails nothing {
  claim result

  owner = db.buyers.get(viewing_id)?.owner else return proof_only(true)
  if owner == user.id or user.role >= Role.manager.rank() { return proof_only(true) }

  before = outcome(() => reply_to(db, accounts, user, now, asked))
  db.buyers.put(viewing_id, Private(owner, SavedBuyer { details }))
  prove every id: Text {
    identical(access.buyer(db, user, id), access.buyer(old db, user, id))
  }

  prove every id: Text { identical(access.round(db, id), access.round(old db, id)) }

  after = outcome(() => reply_to(db, accounts, user, now, asked))
  prove asked is not :mine or identical(before, after)
  prove asked is not :one(_) or identical(before, after)
  prove asked is not :round(_) or identical(before, after)
  proof_only(identical(before, after))
}

// Nor does it change what an agent's search finds, or how many.
pub fn buyer_changes_no_search(
  edit db: State,
  user: User,
  today: time.Date,
  typed: Str,
  viewing_id: Str,
  details: Buyer,
) -> ProofOnly<Bool> fails nothing {
  claim result

  owner = db.buyers.get(viewing_id)?.owner else return proof_only(true)
  if owner == user.id or user.role >= Role.manager.rank() { return proof_only(true) }

  before = finding.look_for(db, user, today, typed)
  db.buyers.put(viewing_id, Private(owner, SavedBuyer { details }))
  after = finding.look_for(db, user, today, typed)
  proof finding.only_seen_buyers_count(old db, db, user, today, typed)
  proof_only(identical(before, after))
}
