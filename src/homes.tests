import time
import server/scenarios { anonymous }
import ../share/listing { Hours }
import ./account { signed_in }
import ./main { play }
import ./people { invited }

pub fn hours(opens: Int, closes: Int) -> Hours {
  Hours {
    opens: time.TimeOfDay { hour: opens, minute: 0, second: 0, ms: 0 },
    closes: time.TimeOfDay { hour: closes, minute: 0, second: 0, ms: 0 },
  }
}

// A home that can be viewed from 09:00 to 18:00, except on Sundays.
pub fn listing_at(address: Str, travel: Int = 20) -> Listing {
  week = List.filled_by(7, weekday => if weekday < 6 { some(hours(9, 18)) } else { none })
  Listing {
    address,
    area: "Lewes",
    summary: "3-bed terrace",
    price: 425_000,
    notes: "",
    travel,
    week,
  }
}

test "only a manager lists a home, and only the office sees it" with scenarios {
  play(() => {
    (manager, (ann, _)) = (signed_in("admin"), invited("ann"))
    adding = Server.homes.add(listing_at("3 Mill Lane"))
    expect ann.send(adding) fails e and e.kind is :forbidden
    _ = manager.send(adding)
    expect ann.send(Server.homes.list()).map(home => home.listing) == [listing_at("3 Mill Lane")]
    expect anonymous().send(Server.homes.list()) fails e and e.kind is :signed_out
  })
}

test "a home can't be listed twice, however it's spelled" with scenarios {
  play(() => {
    manager = signed_in("admin")
    _ = manager.send(Server.homes.add(listing_at("3 Mill Lane")))
    expect manager.send(Server.homes.add(listing_at(" 3 mill  LANE"))) fails e
      and e.message == "That home is already listed."
    _ = manager.send(Server.homes.add(Listing { ..listing_at("3 Mill Lane"), area: "Firle" }))
  })
}
