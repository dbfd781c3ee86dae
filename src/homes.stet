// The homes that are for sale.
import calls
import unicode
import server/backend { Staff, Tx, User }
import ../share/listing { Listing }
import ./access
import ./state { Home, State }

pub data ListedHome { key id: Text, listing: Listing, is_on_market: Bool }

fn shown(id: Str, home: Home) -> ListedHome {
  ListedHome { id, listing: home.listing, is_on_market: home.is_on_market }
}

export query list(_user: User, db: State) -> List<ListedHome> {
  db.homes.all().map(row => shown(row.key(), row.value()))
}

export query one(_user: User, db: State, id: Text) -> ListedHome { shown(id, access.home(db, id)) }

export mutation add(_manager: Staff, edit db: State, edit tx: Tx, listing: Listing) -> Text {
  id = tx.new_id()
  check_listed_once(db, id, listing)
  db.homes.insert(id, Home { listing })
  id
}

// A home that was listed twice would have two diaries for its one key.
fn check_listed_once(db: State, id: Str, listing: Listing) {
  for row in db.homes.all() {
    if row.key() != id and place_of(row.value().listing) == place_of(listing) {
      fail calls.invalid("That home is already listed.", field: "address")
    }
  }
}

// Case and spacing make no difference to which home is meant.
fn place_of(listing: Listing) -> List<Text> {
  unicode.name_key("{listing.address} {listing.area}")
    .split(' ')
    .list()
    .filter(word => word != "")
    .map(word => Text(word))
}
