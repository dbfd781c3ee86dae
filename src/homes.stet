// The homes that are for sale.
import calls { Edit }
import unicode
import server/backend { Staff, Tx, User }
import ../share/listing { Listing }
import ./access
import ./relisting
import ./state { Home, State }

pub data ListedHome { key id: Text, listing: Listing, is_on_market: Bool }

fn shown(id: Str, home: Home) -> ListedHome {
  ListedHome { id, listing: home.listing, is_on_market: home.is_on_market }
}

export query list(_user: User, db: State) -> List<ListedHome> {
  db.homes.all().map(row => shown(row.key(), row.value()))
}

export query one(_user: User, db: State, id: Text) -> ListedHome { shown(id, access.home(db, id)) }

export mutation add(_manager: Staff, edit db: State, edit tx: Tx, listing: Listing) -> Text {
  id = tx.new_id()
  check_listed_once(db, id, listing)
  db.homes.insert(id, Home { listing })
  id
}

export mutation update(
  _manager: Staff,
  edit db: State,
  edit tx: Tx,
  id: Text,
  change: Edit<Listing>,
) -> Listing {
  home = access.home(db, id)
  listing = change.over(home.listing)
  check_listed_once(db, id, listing)
  db.homes.put(id, Home { ..home, listing })
  relisting.refit_viewings(edit db, edit tx, id, home.terms())
  listing
}

// Takes a home off the market, or puts it back. Its viewings stand, since only their agents may
// cancel them.
export mutation set_on_market(_manager: Staff, edit db: State, id: Text, is_on_market: Bool) {
  db.homes.put(id, Home { ..access.home(db, id), is_on_market })
}

// A home that was listed twice would have two diaries for its one key.
fn check_listed_once(db: State, id: Str, listing: Listing) {
  place = place_of(listing)

  // A pair that's already saved doesn't stop either of them from being edited.
  if db.homes.get(id) is some(home) and place_of(home.listing) == place { return }
  for row in db.homes.all() {
    if place_of(row.value().listing) == place {
      fail calls.invalid("That home is already listed.", field: "address")
    }
  }
}

// Case, spacing, commas, full stops and apostrophes make no difference to which home is meant.
// Other marks can, as in 1/2 and 1-2.
fn place_of(listing: Listing) -> List<Text> {
  var plain = ""
  for character in "{listing.address} {listing.area}".chars {
    if character is '\'' | '’' or unicode.is_default_ignorable(character) { continue }
    plain.push_char(if character.is_space() or character is ',' | '.' { ' ' } else { character })
  }

  unicode.name_key(plain).split(' ').list().filter(word => word != "").map(word => Text(word))
}
