// Finding a viewing on any day, by its home, its agent or its buyer.
import time
import unicode
import extra/text_order
import server/backend { Now, Request, User }
import ../share/cleaning { cleaned }
import ../share/clock { Minute }
import ../share/search_text { SearchText, most_listed }
import ./access
import ./account { name_of }
import ./buyer_rules { is_viewing }
import ./key_day { Slot }
import ./office
import ./state { DayKey, State, database }

// `buyer` is their name, or none for someone who may not see it.
pub data Found {
  id: Text,
  date: time.Date,
  start: Minute,
  end: Minute,
  address: Text,
  agent: Text,
  buyer: Text?,
  is_on_round: Bool,
}

// `listed` has the first of the `total` that were found.
pub data Findings { listed: List<Found>, total: Int }

// This reads the whole diary, and `database.read` lets other requests go on meanwhile.
export query search(request: Request, user: User, now: Now, typed: SearchText) -> Findings {
  database.read(request, db => look_for(db, user, office.time_at(db, now).date, typed))
}

pub fn look_for(db: State, user: User, today: time.Date, typed: Str) -> Findings {
  claim result.listed.size == min(result.total, 50)
  claim result.listed.all_distinct(it => it.id)
  claim every found in result.listed { is_viewing(db, found.id) }

  hits = hits_for(db, user, comparable(typed))
  Findings { total: hits.size, listed: first_of(hits, today).map(hit => shown(db, user, hit)) }
}

// `rank` is the home's place in order of address.
data SearchedHome { rank: Int, is_match: Bool }

// `is_match` goes by its home and its agent alone.
data Candidate { key: DayKey, position: Size, slot: Slot, home_rank: Int, is_match: Bool }

// It's saved just there, and isn't a key duty.
spec fn is_saved(db: State, candidate: Candidate) -> Bool {
  db.key_days.row(candidate.key) is some(day)
    and day.slots.get(candidate.position) == candidate.slot
    and candidate.slot.purpose is :viewing
}

fn hits_for(db: State, user: User, wanted: Str) -> List<Candidate> {
  // This only lets the proof about buyers, below, see what the function does.
  claim identical(result, candidates(db, wanted).filter(it => is_hit(db, user, wanted, it)))

  candidates(db, wanted).filter(it => is_hit(db, user, wanted, it))
}

// Every viewing in the diary. Each home's and agent's text is compared just once.
fn candidates(db: State, wanted: Str) -> List<Candidate> {
  claim result.all_distinct(it => (it.key, it.position))
  claim every candidate in result { is_saved(db, candidate) }

  homes = searched_homes(db, wanted)
  agent_ids = Set.of(db.names.all().keys().filter(id => is_in(wanted, name_of(db, id))))
  var all = List<Candidate>()
  for row in db.key_days.all() {
    invariant all.all_distinct(it => (it.key, it.position))
    invariant every it in all { is_saved(db, it) and not _rest.rows_left().has(it.key) }

    key = row.key()
    home = homes.get(key.1) else panic("a day is only saved for a home that's listed")
    spec earlier = all
    for position, slot in row.value().slots {
      invariant all.all_distinct(it => (it.key, it.position))
      invariant every it in all {
        is_saved(db, it) and (if it.key == key { it.position < position } else { earlier.has(it) })
      }

      if slot.purpose is :key_duty { continue }
      is_match = home.is_match or agent_ids.has(slot.agent_id)
      all.push(Candidate { key, position, slot, home_rank: home.rank, is_match })
    }
  }

  all
}

// By id.
fn searched_homes(db: State, wanted: Str) -> Map<Text, SearchedHome> {
  var homes = db.homes.all().to_list(), searched = Map<Text, SearchedHome>()
  text_order.sort_by(edit homes, ((_, home)) => home.listing.address)
  for rank, (id, home) in homes {
    is_match = is_in(wanted, home.listing.address) or is_in(wanted, home.listing.area)
    searched[id] = SearchedHome { rank, is_match }
  }

  searched
}

// A match would give a buyer away, so only those whom the user may see are searched.
fn is_hit(db: State, user: User, wanted: Str, candidate: Candidate) -> Bool {
  if candidate.is_match { return true }
  buyer = access.buyer(db, user, candidate.slot.id) else return false
  is_in(wanted, buyer.name) or is_in(wanted, buyer.contact)
}

fn is_in(wanted: Str, text: Str) -> Bool { comparable(text).contains(wanted) }

fn comparable(text: Str) -> Text { unicode.name_key(cleaned(text, :finding)) }

fn first_of(take hits: List<Candidate>, today: time.Date) -> List<Candidate> {
  claim result.size == min(hits.size, most_listed)
  claim every hit in result { hits.has(hit) }
  claim if hits.all_distinct(it => (it.key, it.position)) {
    result.all_distinct(it => (it.key, it.position))
  }

  var sorted = hits
  sorted.sort_by(hit => (distance_from(today, hit), hit.home_rank))
  sorted[..min(sorted.size, most_listed)]
}

// Whether it was before today, and then how many minutes it starts from the start of today.
fn distance_from(today: time.Date, hit: Candidate) -> (Bool, Int) {
  minutes = time.days_between(today, hit.key.0) * 1440 + hit.slot.start
  (minutes < 0, minutes.abs())
}

fn shown(db: State, user: User, hit: Candidate) -> Found {
  claim result.id == hit.slot.id
  claim if is_saved(db, hit) { is_only_at(db, result.id, hit.key, hit.position) }

  // Finding it by its id shows that no other result has that id.
  placed = access.find_viewing(db, hit.slot.id) else panic("it has just been found")
  home = db.homes.get(placed.home_id) else panic("a day is only saved for a home that's listed")
  slot = placed.slot()
  Found {
    id: slot.id,
    date: placed.date,
    start: slot.start,
    end: slot.end,
    address: home.listing.address,
    agent: name_of(db, slot.agent_id),
    buyer: access.buyer(db, user, slot.id)?.name,
    is_on_round: slot.round is not none,
  }
}

spec fn is_only_at(db: State, id: Str, key: DayKey, position: Int) -> Bool {
  access.find_viewing(db, id) is some(placed)
    and (placed.date, placed.home_id) == key
    and placed.position == position
}

// Buyers whom the user can't see make no difference. privacy.stet uses this.
pub proof fn only_seen_buyers_count(
  db: State,
  other: State,
  user: User,
  today: time.Date,
  typed: Str,
) {
  require identical(other.homes, db.homes),
    identical(other.names, db.names),
    identical(other.key_days, db.key_days)
  require every id: Text {
    identical(access.buyer(db, user, id), access.buyer(other, user, id))
  }

  claim if look_for(db, user, today, typed) returns one
      and look_for(other, user, today, typed) returns two {
    identical(one, two)
  }

  wanted = comparable(typed)
  prove identical(candidates(db, wanted), candidates(other, wanted))
  filter_same(
    candidates(db, wanted),
    it => is_hit(db, user, wanted, it),
    it => is_hit(other, user, wanted, it),
  )
  prove identical(hits_for(db, user, wanted), hits_for(other, user, wanted))
  prove every hit: Candidate {
    if shown(db, user, hit) returns one and shown(other, user, hit) returns two {
      identical(one, two)
    }
  }
}
