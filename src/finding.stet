// Finding a viewing on any day, by its home, its agent or its buyer.
import time
import unicode
import extra/text_order
import server/backend { Now, Request, User }
import ../share/clock { Minute }
import ../share/search_text { SearchText, most_listed, without_spaces }
import ./access
import ./account { name_of }
import ./key_day { Slot }
import ./office
import ./state { DayKey, State, database }

// `buyer` is their name, or none for someone who may not see it.
pub data Found {
  id: Text,
  date: time.Date,
  start: Minute,
  end: Minute,
  address: Text,
  agent: Text,
  buyer: Text?,
  is_on_round: Bool,
}

// `listed` has the first of the `total` that were found.
pub data Findings { listed: List<Found>, total: Int }

// This reads the whole diary, and `database.read` lets other requests go on meanwhile.
export query search(request: Request, user: User, now: Now, typed: SearchText) -> Findings {
  database.read(request, db => look_for(db, user, office.time_at(db, now).date, typed))
}

pub fn look_for(db: State, user: User, today: time.Date, typed: Str) -> Findings {
  var hits = hits_for(db, user, comparable(typed))
  hits.sort_by(hit => (distance_from(today, hit), hit.home_rank))
  listed = hits[..min(hits.size, most_listed)].map(hit => shown(db, user, hit))
  Findings { listed, total: hits.size }
}

// `home_rank` is its home's place in order of address.
data Hit { key: DayKey, slot: Slot, home_rank: Int }

data SearchedHome { rank: Int, is_match: Bool }

// Each home's and agent's text is compared once, however many viewings they have.
fn hits_for(db: State, user: User, wanted: Str) -> List<Hit> {
  homes = searched_homes(db, wanted)
  agent_ids = Set.of(db.names.all().keys().filter(id => is_in(wanted, name_of(db, id))))
  var hits = List<Hit>()
  for row in db.key_days.all() {
    key = row.key()
    home = homes.get(key.1) else panic("a day is only saved for a home that's listed")
    for slot in row.value().slots {
      if slot.purpose is :key_duty { continue }
      if home.is_match or agent_ids.has(slot.agent_id) or is_in_buyer(db, user, wanted, slot.id) {
        hits.push(Hit { key, slot, home_rank: home.rank })
      }
    }
  }

  hits
}

// By id.
fn searched_homes(db: State, wanted: Str) -> Map<Text, SearchedHome> {
  var homes = db.homes.all().to_list(), searched = Map<Text, SearchedHome>()
  text_order.sort_by(edit homes, ((_, home)) => home.listing.address)
  for rank, (id, home) in homes {
    is_match = is_in(wanted, home.listing.address) or is_in(wanted, home.listing.area)
    searched[id] = SearchedHome { rank, is_match }
  }

  searched
}

// A match would give a buyer away, so only those whom the user may see are searched.
fn is_in_buyer(db: State, user: User, wanted: Str, viewing_id: Str) -> Bool {
  buyer = access.buyer(db, user, viewing_id) else return false
  is_in(wanted, buyer.name) or is_in(wanted, buyer.contact)
}

fn is_in(wanted: Str, text: Str) -> Bool { comparable(text).contains(wanted) }

fn comparable(text: Str) -> Text { unicode.name_key(without_spaces(text)) }

// Whether it was before today, and then how many minutes it starts from the start of today.
fn distance_from(today: time.Date, hit: Hit) -> (Bool, Int) {
  minutes = time.days_between(today, hit.key.0) * 1440 + hit.slot.start
  (minutes < 0, minutes.abs())
}

fn shown(db: State, user: User, hit: Hit) -> Found {
  (slot, listing) = (hit.slot, access.home(db, hit.key.1).listing)
  Found {
    id: slot.id,
    date: hit.key.0,
    start: slot.start,
    end: slot.end,
    address: listing.address,
    agent: name_of(db, slot.agent_id),
    buyer: access.buyer(db, user, slot.id)?.name,
    is_on_round: slot.round is not none,
  }
}
