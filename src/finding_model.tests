// Searches of a random diary, against a plain model that opens each viewing by its id.
import random
import tasks
import time
import server/scenarios { TestClient, wait }
import ../share/booking { Appointment, Buyer }
import ./amending
import ./finding { Found }
import ./main { play }
import ./office
import ./reserving
import ./viewings { Viewing }
import ./testing/calendar { thursday }
import ./testing/diaries { Week }
import ./testing/samples { appointment, plan_of }
import ./testing/team { Team, agent, call_off, give, names }
import ./testing/told { findings }

with scenarios

const buyers: List<Buyer> = [
  Buyer { name: "Mr Shah", contact: "07700 900123", notes: "cash buyer" },
  Buyer { name: "Hannah Mills", contact: "hm@example.com", notes: "rang Mr Shah" },
  Buyer { name: "Ms Boyd", contact: "07700900456", notes: "" },
  Buyer { name: "Mr O’Shah", contact: "\u{202d}07700\u{200b}900789\u{202c}", notes: "" },
]

const searches: [Str] = [
  "le wes",
  "ANN",
  "mill",
  "bo",
  "shah",
  "0 0900",
  "cash",
  "7q",
  "o's\u{200e}h",
  "osh",
]

test "a search agrees with a plain model, as viewings come, go and pass" {
  set_time_limit(3m)
  var dice = random.new(each(1..=4))
  play(() => {
    staff = Team()
    var ids = List<Text>(), past = 0, on_rounds = 0
    for _ in 0..12 {
      for _ in 0..8 {
        act(staff, edit ids, edit dice) catch refusal {
          expect refusal.kind is :invalid | :not_found
        }
      }

      wait(5h + 1m * dice.below(90))
      today = staff.manager.send(Server.office.clock()).now.date
      for client in [copy staff.manager, agent(staff, dice.below(3))] {
        viewings = ids.filter_map(id => opened(client, id))
        for typed in searches {
          (actual, expected) = (findings(client, typed), plain_search(viewings, typed, today))
          expect actual.listed == expected[..min(50, expected.size)]
            and actual.total == expected.size
          past += expected.count(it => it.date < today)
          on_rounds += expected.count(it => it.is_on_round)
        }
      }
    }

    expect past > 50 and on_rounds > 50  // Otherwise the days were too quiet to show anything.
  })
}

fn act(staff: Team, edit ids: List<Text>, edit dice: random.Rng) {
  (client, buyer) = (agent(staff, dice.below(3)), buyers[dice.below(buyers.size)])
  date = client.send(Server.office.clock()).now.date.plus_days(dice.below(3)) else never
  wanted = Appointment { date, start: 10 * 60 + dice.below(15) * 30, length: 30 }
  home_ids = [copy staff.mill, copy staff.quay]
  own = client.send(Server.viewings.mine())
    .filter(it => it.stage is :to_come | :under_way and not it.instructions.is_key_duty)
  match (dice.below(8), own.get(dice.below(2))) {
    (0, some(viewing)) => call_off(client, viewing.id)
    (1, some(viewing)) => client.send(Server.amending.move(viewing.id, wanted))
    (2, some(viewing)) => give(staff, viewing.id, names[dice.below(3)])
    (3 | 4, _) => ids.append(
      client.send(
        Server.reserving.reserve_round(plan_of(home_ids, [10]), date, wanted.start, buyer)
      )
    )
    else => ids.push(client.send(Server.reserving.reserve(home_ids[dice.below(2)], wanted, buyer)))
  }
}

// A viewing's own screen has its buyer just for those who may see them.
fn opened(client: TestClient, id: Str) -> Viewing? {
  client.send(Server.viewings.one(id)) catch refusal {
    expect refusal.kind is :not_found
    return none
  }
}

fn plain_search(viewings: [Viewing], typed: Str, today: time.Date) -> List<Found> {
  var matching = viewings.filter(it => {
    texts: List<Text> = [
      it.address,
      it.area,
      it.agent,
      it.buyer?.name else "",
      it.buyer?.contact else "",
    ]
    not it.instructions.is_key_duty and texts.any(text => squeezed(text).contains(squeezed(typed)))
  })

  matching.sort_with((one, other) => {
    a = (one.date, one.instructions.start)
    b = (other.date, other.instructions.start)
    if a == b { return one.address < other.address }
    if one.date >= today and other.date >= today { a < b } else { b < a }
  })

  matching.map(it => Found {
    id: it.id,
    date: it.date,
    start: it.instructions.start,
    end: it.instructions.end,
    address: it.address,
    agent: it.agent,
    buyer: it.buyer?.name,
    is_on_round: it.instructions.round is not none,
  })
}

fn squeezed(text: Str) -> Text {
  var rest = text.lower_ascii().replace("’", "'").replace("‘", "'")
  for blank in [" ", "\u{200b}", "\u{200e}", "\u{202c}", "\u{202d}"] {
    rest = rest.replace(blank, "")
  }

  rest
}

test "a viewing that's being moved is listed once, and one that's been cancelled isn't" {
  simulate(only: [], () => play(() => {
    Week { staff, shah } = Week()
    lund = copy findings(staff.bo, "lund").listed[0].id
    _ = tasks.map([0, 1, 2], number => match number {
      0 => staff.ann.send(Server.amending.move(shah, appointment("11:00", thursday)))
      1 => {
        call_off(staff.bo, lund)
        expect findings(staff.manager, "lewes").listed.all(it => it.id != lund)
      }
      else => for _ in 0..3 {
        expect findings(staff.manager, "lewes").listed.count(it => it.id == shah) == 1
      }
    })
  }))
}
