import server/scenarios { anonymous }
import ../share/listing
import ./amending
import ./main { play }
import ./testing/accounts { invited, signed_in }
import ./testing/samples { appointment, listing_at }
import ./testing/team { Team, call_off, relist }
import ./testing/told { plans }

test "only a manager lists a home, and only the office sees it" with scenarios {
  play(() => {
    (manager, (ann, _)) = (signed_in("admin"), invited("ann"))
    adding = Server.homes.add(listing_at("3 Mill Lane"))
    expect ann.send(adding) fails e and e.kind is :forbidden
    _ = manager.send(adding)
    expect ann.send(Server.homes.list()).map(home => home.listing) == [listing_at("3 Mill Lane")]
    expect anonymous().send(Server.homes.list()) fails e and e.kind is :signed_out
  })
}

test "a home can't be listed twice, however it's spelled" with scenarios {
  play(() => {
    manager = signed_in("admin")
    _ = manager.send(Server.homes.add(listing_at("3 Mill Lane")))
    expect manager.send(Server.homes.add(listing_at(" 3 mill  LANE"))) fails e
      and e.message == "That home is already listed."
    _ = manager.send(Server.homes.add(Listing { ..listing_at("3 Mill Lane"), area: "Firle" }))
  })
}

test "a home can't be listed again with a pasted address, or one with a comma" with scenarios {
  play(() => {
    manager = signed_in("admin")
    _ = manager.send(Server.homes.add(listing_at("3 Mill Lane")))
    again = each(listing_at("3\u{a0}Mill Lane"), listing_at("3 Mill Lane,"), Listing {
      ..listing_at("3 Mill Lane, Lewes"),
      area: "",
    })

    expect manager.send(Server.homes.add(again)) fails e
      and e.message == "That home is already listed."
  })
}

test "a home can't be listed again, or another edited to it, with other spacing" with scenarios {
  play(() => {
    staff = Team()
    for (first, second) in [
      ("12A High Street", "12 A High Street"),
      ("4 RAF Cottages", "4 R.A.F. Cottages"),
      ("3 Millfield Road", "3 Mill Field Road"),
      ("3 Mill Lane", "3Mill Lane"),
      ("1 O'Neill Close", "1 O‘Neill Close"),
      ("10-12 Bay Road", "10 - 12 Bay Road"),
      ("Flat 1, 23 Elm Road", "Flat 1.23 Elm Road"),
    ] {
      relist(staff, listing => listing.address = first)
      expect staff.manager.send(Server.homes.add(listing_at(second))) fails e
        and e.message == "That home is already listed."
      editing = Edit.of(listing_at("7 Quay Street", travel: 10), listing_at(second, travel: 10))
      expect staff.manager.send(Server.homes.update(staff.quay, editing)) fails e
        and e.message == "That home is already listed."
    }
  })
}

test "numbers that are split differently are different homes" with scenarios {
  play(() => {
    manager = signed_in("admin")
    for flat in ["1, 23", "12, 3", "123", "1/23", "1-23"] {
      _ = manager.send(Server.homes.add(listing_at("Flat {flat} Elm Road")))
    }

    expect manager.send(Server.homes.list()).size == 5
  })
}

table Gap  | text: Str {
  space    | " "
  no_break | "\u{a0}"
  thin     | "\u{202f}"
  tab      | "\t"
  comma    | ", "
  stop     | "."
  unseen   | " \u{200b}"
}

test "an address is one place however it's spaced and punctuated, and no other is" (
  gaps: [Gap; 6],
  numbers: [u8; 2],
) {
  name: Str = each("John's", "John’s", "JOHNS", "Jo\u{ad}hn's")
  words: List<Text> = ["Flat", "{numbers[0]}", "{numbers[1]}", "St", name, "Road"]
  typed = listing_at(List.filled_by(6, i => "{words[i]}{gaps[i].text}").join(""))
  for (flat, house) in [(numbers[0], numbers[1]), (numbers[1], numbers[0]), (1, 23), (12, 3)] {
    is_same = place_of(typed) == place_of(listing_at("Flat {flat}, {house} St John's Road"))
    expect is_same == (flat == numbers[0] and house == numbers[1])
  }

  expect place_of(listing_at("1/2 High Street")) != place_of(listing_at("1-2 High Street"))
}

test "no apostrophe makes another place, even between a letter and its accent" {
  (letter, apostrophe) = (each("e", "ᾳ"), each("'", "’", "‘"))
  expect place_of(listing_at("{letter}{apostrophe}\u{301}"))
    == place_of(listing_at("{letter}\u{301}"))
}

// What tells one address from another.
table Sign | text: Str | is_digit: Bool {
  one      | "1"       | true
  two      | "2"       | true
  arabic   | "٣"       | true
  letter   | "e"       | false
  accented | "é"       | false
  hyphen   | "-"       | false
  slash    | "/"       | false
}

// What doesn't, unless it parts two digits.
table Filler | text: Str  | parts_digits: Bool {
  nothing    | ""         | false
  space      | " "        | true
  no_break   | "\u{a0}"   | true
  comma      | ","        | true
  stop       | "."        | true
  straight   | "'"        | false
  closing    | "’"        | false
  opening    | "‘"        | false
  direction  | "\u{200e}" | false
  zero_width | "\u{200b}" | false
}

// There are two fillers before each sign, and two after the last.
type Fillers = [[Filler; 2]; 5]

fn spelled(signs: [Sign; 4], fillers: Fillers) -> Listing {
  gaps = fillers.map(gap => gap.map(it => it.text).join(""))
  listing_at(List.filled_by(4, i => "{gaps[i]}{signs[i].text}").join("") + gaps[4])
}

fn parted_digits(signs: [Sign; 4], fillers: Fillers) -> List<Bool> {
  List.filled_by(3, i => {
    signs[i].is_digit and signs[i + 1].is_digit and fillers[i + 1].any(it => it.parts_digits)
  })
}

test "a listing is refused just if another has the same signs, with its digits parted alike" (
  signs: [Sign; 4],
  listed: Fillers,
  typed: Fillers,
  second_sign: Sign,
) {
  var db = State {}
  db.homes.insert("listed", Home { listing: spelled(signs, listed) })
  db.homes.insert("edited", Home { listing: listing_at("7 Quay Street") })
  for typed_signs in [signs, [signs[0], second_sign, signs[2], signs[3]]] {
    is_same = typed_signs == signs and parted_digits(signs, typed) == parted_digits(signs, listed)
    for id in ["new", "edited"] {
      if is_same {
        expect check_listed_once(db, id, spelled(typed_signs, typed)) fails _
      } else {
        expect check_listed_once(db, id, spelled(typed_signs, typed)) succeeds
      }
    }
  }
}

test "two homes that an earlier release told apart can each still be edited" {
  var db = State {}
  db.homes.insert("first", Home { listing: listing_at("3 Mill Lane") })
  db.homes.insert("second", Home { listing: listing_at("3 Mill Lane,") })
  expect check_listed_once(db, "second", listing_at("3 Mill Lane,", travel: 5)) succeeds
  expect check_listed_once(db, "third", listing_at("3 Mill Lane.")) fails _
}

test "either of a saved pair can be edited, but isn't given the other's very words" {
  (first, second) =
    each(("12A High Street", "12 A High Street"), ("1 O'Neill Close", "1 O‘Neill Close"))
  var db = State {}
  db.homes.insert("first", Home { listing: listing_at(first) })
  db.homes.insert("second", Home { listing: listing_at(second) })
  for (id, own, other) in [("first", first, second), ("second", second, first)] {
    expect check_listed_once(db, id, Listing { ..listing_at(own), price: 400_000 }) succeeds
    for address in [own.upper_ascii(), own.replace(" ", ""), Text("9 Castle Way")] {
      expect check_listed_once(db, id, listing_at(address)) succeeds
    }

    expect check_listed_once(db, id, listing_at(other)) fails _
    expect check_listed_once(db, id, listing_at("{other.upper_ascii()},")) fails _
  }
}

test "a home that's off the market keeps its viewings, and takes no more" with scenarios {
  play(() => {
    Team { manager, ann, mill, .. } = Team()
    id = team.reserve(ann, mill, "10:00")
    manager.send(Server.homes.set_on_market(mill, false))
    expect team.reserve(ann, mill, "14:00") fails e and e.message == "This home is off the market."
    expect ann.send(Server.amending.move(id, appointment(each("10:00", "14:00")))) fails e
      and e.message == "This home is off the market."
    expect plans(ann).size == 1
    call_off(ann, id)
    manager.send(Server.homes.set_on_market(mill, true))
    _ = team.reserve(ann, mill, "14:00")
  })
}

test "a home can't be renamed to another's address" with scenarios {
  play(() => {
    expect relist(Team(), listing => listing.address = "7 Quay Street") fails e
      and e.message == "That home is already listed."
  })
}
