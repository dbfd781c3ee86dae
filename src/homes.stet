// The homes that are for sale.
import calls { Edit }
import unicode
import server/backend { Staff, Tx, User }
import ../share/listing { Listing }
import ./access
import ./relisting
import ./state { Home, State }

pub data ListedHome { key id: Text, listing: Listing, is_on_market: Bool }

fn shown(id: Str, home: Home) -> ListedHome {
  ListedHome { id, listing: home.listing, is_on_market: home.is_on_market }
}

export query list(_user: User, db: State) -> List<ListedHome> {
  db.homes.all().map(row => shown(row.key(), row.value()))
}

export query one(_user: User, db: State, id: Text) -> ListedHome { shown(id, access.home(db, id)) }

export mutation add(_manager: Staff, edit db: State, edit tx: Tx, listing: Listing) -> Text {
  id = tx.new_id()
  check_listed_once(db, id, listing)
  db.homes.insert(id, Home { listing })
  id
}

export mutation update(
  _manager: Staff,
  edit db: State,
  edit tx: Tx,
  id: Text,
  change: Edit<Listing>,
) -> Listing {
  home = access.home(db, id)
  listing = change.over(home.listing)
  check_listed_once(db, id, listing)
  db.homes.put(id, Home { ..home, listing })
  relisting.refit_viewings(edit db, edit tx, id, home.terms())
  listing
}

// Takes a home off the market, or puts it back. Its viewings stand, since only their agents may
// cancel them.
export mutation set_on_market(_manager: Staff, edit db: State, id: Text, is_on_market: Bool) {
  db.homes.put(id, Home { ..access.home(db, id), is_on_market })
}

// A home that was listed twice would have two diaries for its one key.
fn check_listed_once(db: State, id: Str, listing: Listing) {
  for row in db.homes.all() {
    if row.key() != id and place_of(row.value().listing) == place_of(listing) {
      fail calls.invalid("That home is already listed.", field: "address")
    }
  }
}

// Case and spacing make no difference to which home is meant.
fn place_of(listing: Listing) -> List<Text> {
  unicode.name_key("{listing.address} {listing.area}")
    .split(' ')
    .list()
    .filter(word => word != "")
    .map(word => Text(word))
}
