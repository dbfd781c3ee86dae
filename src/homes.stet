// The homes that are for sale.
import calls { Edit }
import unicode
import server/backend { Staff, Tx, User }
import ../share/cleaning { Comparison, cleaned }
import ../share/listing { Listing }
import ./access
import ./relisting
import ./state { Home, State }

pub data ListedHome { key id: Text, listing: Listing, is_on_market: Bool }

fn shown(id: Str, home: Home) -> ListedHome {
  ListedHome { id, listing: home.listing, is_on_market: home.is_on_market }
}

export query list(_user: User, db: State) -> List<ListedHome> {
  db.homes.all().map(row => shown(row.key(), row.value()))
}

export query one(_user: User, db: State, id: Text) -> ListedHome { shown(id, access.home(db, id)) }

export mutation add(_manager: Staff, edit db: State, edit tx: Tx, listing: Listing) -> Text {
  id = tx.new_id()
  check_listed_once(db, id, listing)
  db.homes.insert(id, Home { listing })
  id
}

export mutation update(
  _manager: Staff,
  edit db: State,
  edit tx: Tx,
  id: Text,
  change: Edit<Listing>,
) -> Listing {
  home = access.home(db, id)
  listing = change.over(home.listing)
  check_listed_once(db, id, listing)
  db.homes.put(id, Home { ..home, listing })
  relisting.refit_viewings(edit db, edit tx, id, home.terms())
  listing
}

// Takes a home off the market, or puts it back. Its viewings stand, since only their agents may
// cancel them.
export mutation set_on_market(_manager: Staff, edit db: State, id: Text, is_on_market: Bool) {
  db.homes.put(id, Home { ..access.home(db, id), is_on_market })
}

// A home that was listed twice would have two diaries for its one key. Two that an earlier release
// told apart may now be one place. Either can still be edited, so long as that release would still
// tell them apart.
fn check_listed_once(db: State, id: Str, listing: Listing) {
  if newly_matches(db, id, listing, place_of) or newly_matches(db, id, listing, earlier_place_of) {
    fail calls.invalid("That home is already listed.", field: "address")
  }
}

// Whether this listing would change the home's spelling to one that another home has.
fn newly_matches(db: State, id: Str, listing: Listing, spelling: fn(Listing) -> Text) -> Bool {
  wanted = spelling(listing)
  if db.homes.get(id) is some(home) and spelling(home.listing) == wanted { return false }
  db.homes.all().values().any(home => spelling(home.listing) == wanted)
}

// Which home is meant. Its words run together, but two numbers don't, as in "Flat 1, 23". Other
// marks count, as in 1/2 and 1-2.
fn place_of(listing: Listing) -> Text {
  var place = "", follows_digit = false
  for word in spelling_of(listing, :listing).words() {
    characters = word.char_list()
    if follows_digit and unicode.is_digit(characters[0]) { place.push(' ') }
    place.add(word)
    follows_digit = unicode.is_digit(characters[characters.size - 1])
  }

  unicode.nfc(place)
}

// As an earlier release had it, where every space between words counted, and so did ‘.
fn earlier_place_of(listing: Listing) -> Text {
  spelling_of(listing, :earlier_listing).words().list().join(" ")
}

fn spelling_of(listing: Listing, comparison: Comparison) -> Text {
  unicode.name_key(cleaned("{listing.address} {listing.area}", comparison))
}
