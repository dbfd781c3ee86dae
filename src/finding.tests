import calls { Edit }
import server/scenarios { TestClient, wait }
import ../share/booking { Buyer }
import ../share/clock { date_text, span_text }
import ../share/listing { Listing }
import ./amending
import ./homes
import ./main { play }
import ./testing/accounts { rename }
import ./testing/calendar { thursday, tuesday, wait_until, wednesday }
import ./testing/diaries { Week, fill_mill_lane, reserve_for_okoro }
import ./testing/samples { listing_at }
import ./testing/team { Team, call_off, give, set_disabled }
import ./testing/told { findings, plans }

with scenarios

const lunds = "Tue 2 Mar 09:30–10:00, 7 Quay Street, Bo, Ms Lund"
const shahs = "Tue 2 Mar 10:00–10:30, 3 Mill Lane, Ann, Mr Shah"
const shaws = "Wed 3 Mar 14:00–14:30, 7 Quay Street, Ann, Mrs Shaw"

fn found(client: TestClient, typed: SearchText) -> List<Text> {
  findings(client, typed).listed.map(it => {
    when = "{date_text(it.date)} {span_text(it.start, it.end)}"
    mark = if it.is_on_round { " (round)" } else { "" }
    "{when}, {it.address}, {it.agent}, {it.buyer else "private"}{mark}"
  })
}

test "a viewing is found by its buyer's name or contact details, whatever the case and spaces" {
  play(() => {
    Week { staff, shah } = Week()
    expect found(staff.ann, "shah") == [shahs] and findings(staff.ann, "shah").listed[0].id == shah
    expect found(staff.ann, "07700900123") == [shahs]
    expect found(staff.ann, " S HA ") == [shahs, shaws]
    expect found(staff.ann, "mr\u{a0}s\thah") == [shahs]
    expect found(staff.ann, "W@EXAMPLE") == [shaws]
  })
}

test "a viewing is found by its home or its agent, and not by any notes" {
  play(() => {
    Team { manager, mill, .. } = Week().staff
    listing = listing_at("3 Mill Lane")
    _ = manager.send(Server.homes.update(mill, Edit.of(listing, Listing {
      ..listing,
      notes: "Alarm",
    })))

    expect found(manager, "quay") == [lunds, shaws]
    expect found(manager, "lund") == [lunds]
    expect found(manager, "ann") == [shahs, shaws]

    // The last three run from the end of one text into the start of another.
    for typed in ["zzz", "cash", "alarm", "terrace", "Lane Lewes", "Lewes Ann", "Shah 07700"] {
      expect findings(manager, typed).listed.is_empty() and findings(manager, typed).total == 0
    }
  })
}

test "it takes from two characters, leaving out spaces, to 80 with them" {
  play(() => {
    Team { manager, .. } = Week().staff
    for typed in ["", "   ", "e", "e ", " é\u{a0}", "ß", "lund".pad_end(81)] {
      reply = manager.post("/_calls/finding/search", `{"typed":"` + typed + `"}`)
      expect reply.status() == 400 and reply.contains("Type from 2 to 80 characters.")
    }

    expect found(manager, "b o") == [lunds]
    expect found(manager, "lund".pad_end(80)) == [lunds] and found(manager, "é".repeat(80)) == []
  })
}

test "case doesn't count in any alphabet, but accents do, however they were typed" {
  play(() => {
    Team { manager, bo, .. } = Week().staff
    rename(bo, "Zoë Straße-Οδός")
    for typed in ["ZOË", "zoe\u{308}", "STRASSE", "ΟΔΌΣ"] {
      expect findings(manager, typed).total == 1
    }

    expect findings(manager, "zoe").total == 0
  })
}

// What can be seen of a text. Each may be written in any of its forms.
table Glyph  | forms: [Str; 3] {
  letter     | ["e", "E", "e"]
  accented   | ["é", "É", "e\u{301}"]
  digit      | ["7", "7", "7"]
  apostrophe | ["'", "’", "‘"]
  stop       | [".", ".", "."]
}

table Blank   | text: Str {
  nothing     | ""
  space       | " "
  soft_hyphen | "\u{ad}"
  zero_width  | "\u{200b}"
  direction   | "\u{200e}"
  override    | "\u{202d}\u{202c}"
  byte_order  | "\u{feff}"
}

type Form = Int where 0 <= it < 3

fn written(glyphs: [Glyph], styles: [(Form, Blank); 4]) -> Text {
  List.filled_by(glyphs.size, i => "{glyphs[i].forms[styles[i].0]}{styles[i].1.text}").join("")
}

test "a search matches just what reads the same, however either text is written" (
  saved: [Glyph; 4],
  other: [Glyph; 2],
  saved_styles: [(Form, Blank); 4],
  typed_styles: [(Form, Blank); 4],
) {
  for typed in [[saved[1], saved[2]], other] {
    is_within = any i in 0..3 { saved[i] == typed[0] and saved[i + 1] == typed[1] }
    expect is_in(comparable(written(typed, typed_styles)), written(saved, saved_styles))
      == is_within
  }
}

test "no invisible character counts in a match, or toward the two that a search needs" {
  for code in 0..0xe1000 {
    unseen = Char.of(code) else continue
    if not unicode.is_default_ignorable(unseen) { continue }
    expect is_in(comparable("s{unseen}ha"), "Sh{unseen}ah")
    expect SearchText.of("e{unseen}") is none and SearchText.of("{unseen}ee") is not none
  }
}

test "an agent finds a colleague's viewing, but not by its buyer or with their name" {
  play(() => {
    Week { staff, shah } = Week()
    expect found(staff.bo, "mill") == ["Tue 2 Mar 10:00–10:30, 3 Mill Lane, Ann, private"]
    expect findings(staff.bo, "shah").total == 0 and findings(staff.bo, "900123").total == 0
    expect found(staff.bo, "07700") == [lunds] and findings(staff.bo, "07700").total == 1

    give(staff, shah, "Cy")
    expect found(staff.cy, "shah") == ["Tue 2 Mar 10:00–10:30, 3 Mill Lane, Cy, Mr Shah"]
    expect found(staff.ann, "shah") == []
  })
}

test "today's and later viewings come soonest first, and then earlier days' latest first" {
  play(() => {
    Team { manager, cy, mill, .. } = Week().staff
    wait_until("16:00", wednesday)
    expect found(manager, "lewes") == [shaws, shahs, lunds]

    // Wednesday's is over, and still comes before Thursday's until Wednesday ends.
    _ = team.reserve(cy, mill, "09:00", thursday)
    cys = "Thu 4 Mar 09:00–09:30, 3 Mill Lane, Cy, Mr Shah"
    wait_until("23:59", wednesday)
    expect found(manager, "lewes") == [shaws, cys, shahs, lunds]
    wait(1m)
    expect found(manager, "lewes") == [cys, shaws, shahs, lunds]
  })
}

test "today is the office's, and not that of UTC" {
  play(() => {
    Team { manager, .. } = Week().staff
    manager.send(Server.office.set_time_zone(calls.Seen.of(Text("Europe/London")), "Asia/Tokyo"))
    wait_until("15:00", tuesday)
    expect found(manager, "lewes") == [shaws, shahs, lunds]
  })
}

test "viewings that start together go by address, on earlier days too" {
  play(() => {
    Team { manager, ann, bo, cy, quay, .. } = Team()
    _ = team.reserve(ann, manager.send(Server.homes.add(listing_at("Zion Place"))), "10:00")
    _ = team.reserve(bo, manager.send(Server.homes.add(listing_at("the Barn"))), "10:00")
    _ = team.reserve(cy, manager.send(Server.homes.add(listing_at("12 High Street"))), "10:00")
    _ = team.reserve(manager, quay, "10:00")
    wait_until("09:00", each(tuesday, wednesday))
    expect findings(ann, "lewes").listed.map(it => it.address)
      == ["7 Quay Street", "12 High Street", "the Barn", "Zion Place"]
  })
}

test "a round's viewings are found separately, as they are now" {
  play(() => {
    staff = Week().staff
    ids = reserve_for_okoro(staff)
    expect found(staff.ann, "okoro") == [
      "Thu 4 Mar 10:00–10:30, 3 Mill Lane, Ann, Dr Okoro (round)",
      "Thu 4 Mar 10:40–11:10, 7 Quay Street, Ann, Dr Okoro (round)",
    ]

    okoro = Buyer { name: "Dr Okoro", contact: "", notes: "" }
    _ = staff.ann.send(Server.amending.update_buyer(ids[0], Edit.of(okoro, Buyer {
      ..okoro,
      name: "Dr Obi",
    })))

    expect found(staff.ann, "okoro") == []
    call_off(staff.ann, ids[1])
    expect found(staff.ann, "obi") == ["Thu 4 Mar 10:00–10:30, 3 Mill Lane, Ann, Dr Obi"]
  })
}

test "a cancelled viewing isn't found, though its key duty stands" {
  play(() => {
    Week { staff, shah } = Week()
    wait_until("09:41", tuesday)
    call_off(staff.ann, shah)
    expect plans(staff.ann)[0] == "(office 09:40 > office 10:50)"
    expect findings(staff.manager, "mill").total == 0 and findings(staff.manager, "shah").total == 0
    expect found(staff.manager, "ann") == [shaws]
  })
}

test "a viewing is still found when its home is off the market and its agent has left" {
  play(() => {
    staff = Week().staff
    staff.manager.send(Server.homes.set_on_market(staff.mill, false))
    set_disabled(staff, "Ann")
    expect found(staff.manager, "mill") == [shahs] and found(staff.manager, "ann") == [shahs, shaws]
  })
}

test "the first 50 are listed, and all are counted" {
  play(() => {
    staff = Week().staff
    days = fill_mill_lane(staff)
    Findings { listed, total, .. } = findings(staff.manager, "mill")
    expect total == 54 and listed.map(it => it.date) == [tuesday] + days[..49]
    expect listed[0].agent == "Ann" and listed[1..].all(it => it.agent == "Cy")
  })
}
