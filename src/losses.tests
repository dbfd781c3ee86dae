// What agents are told of what they've lost, against a plain model that watches their own lists.
import random
import test_tabs { css }
import time
import server/scenarios { TestClient }
import ../share/booking { Appointment }
import ../share/clock { date_text, span_text, time_text }
import ./amending
import ./flags
import ./key_day { KeyDay, Slot }
import ./main { play }
import ./reserving
import ./state { DatedDuty }
import ./viewings { Viewing }
import ./testing/accounts { id_of }
import ./testing/calendar { at, tuesday, wednesday }
import ./testing/diaries { chain }
import ./testing/samples { buyer, terms }
import ./testing/team { Team, acknowledge_all, agent, assignment, call_off, names }
import ./testing/told { everything_told, needing_attention }

with scenarios, test_tabs

// A flag as an earlier release saved it, for something of Bo's at Mill Lane on Tuesday.
fn saved_flag(start: Minute?, was: DatedDuty? = none) -> Flag {
  Flag { date: tuesday, start, home_id: "mill", was, cause: "", revision: "1" }
}

test "a flag that an earlier release saved has all that's known, and no more" {
  (start, end) = (at("10:30"), at("11:00"))
  slot = Slot { id: "lost", agent_id: "bo", start, end, purpose: :key_duty }
  duty = KeyDay { terms, slots: [slot] }.duty(0)
  known = Loss { date: tuesday, start, end, kind: :key_duty }
  for saved_start in [some(Minute(start)), none] {
    unknown = Loss { date: tuesday, start: saved_start, end: none, kind: :unknown }
    expect losses_in(State {}, "bo", "lost", saved_flag(saved_start)) == [unknown]
    expect losses_in(State {}, "bo", "lost", saved_flag(saved_start, DatedDuty {
      date: tuesday,
      duty,
    })) == [known]

    expect losses_in(State {}, "bo", "lost", saved_flag(saved_start, DatedDuty {
      date: wednesday,
      duty,
    })) == [Loss { ..known, date: wednesday }, unknown]
  }
}

test "an older flag says that its agent is still needed at any time that it could be read as" {
  (start, is_within_shortest) =
    each(("10:00", false), ("10:05", true), ("10:45", true), ("10:50", false))
  span = Span { start: at(start), end: at(start) + 30 }
  slot = Slot { id: "other", agent_id: "bo", start: span.start, end: span.end }
  var db = State {}
  db.key_days.put((tuesday, "mill"), KeyDay { terms, slots: [slot] })
  expect losses_in(db, "bo", "lost", saved_flag(at("10:30")))[0].still_needed
    == if is_within_shortest { [span] } else { List<Span>() }
  expect losses_in(db, "bo", "lost", saved_flag(none))[0].still_needed == [span]
  expect losses_in(db, "cy", "lost", saved_flag(none))[0].still_needed.is_empty()
}

// A viewing or key duty as it stood in an agent's list.
data Held { address: Text, date: time.Date, start: Int, end: Int, kind: Text }

fn held(viewings: [Viewing], name: Str, id: Str) -> Held? {
  viewing = try viewings.first_where(it => it.agent == name and it.id == id)
  plan = viewing.instructions
  kind = if plan.is_key_duty { "key duty" } else { "viewing" }
  Held { address: viewing.address, date: viewing.date, start: plan.start, end: plan.end, kind }
}

// What an agent had before they were flagged, if anything, and what they had last.
data Unread { known: Held?, last: Held }

// By viewing id.
type Unreads = Map<Text, Unread>

fn caught_up(
  was: Unreads,
  staff: Team,
  number: Int,
  before: [Viewing],
  after: [Viewing],
) -> Unreads {
  var unreads = Unreads()
  for flag in agent(staff, number).send(Server.flags.mine()) {
    id = flag.mark.viewing_id
    (had, has) = (held(before, names[number], id), held(after, names[number], id))
    unreads[id] = if was.get(id) is some(unread) {
      Unread { ..unread, last: has else unread.last }
    } else {
      Unread { known: had, last: (has else had) else panic("it's flagged, and was never theirs") }
    }
  }

  unreads
}

// What they knew, and then what they had last, if that was at another time.
fn all_lost(unread: Unread) -> List<Held> {
  (known, last) = (unread.known else unread.last, unread.last)
  if (known.date, known.start, known.end) != (last.date, last.start, last.end) {
    return [known, last]
  }

  if known == last { [known] } else { [Held { ..known, kind: "viewing became a key duty, which" }] }
}

// The times of those of an agent's own that share a minute with what they've lost, at its home.
fn in_place_of(lost: Held, own: [Viewing]) -> List<Text> {
  own
    .filter(it => it.address == lost.address and it.date == lost.date)
    .map(it => it.instructions)
    .filter(plan => any minute in plan.start..plan.end { lost.start <= minute < lost.end })
    .map(plan => span_text(plan.start, plan.end))
}

fn expected_card(losses: [Held], own: [Viewing]) -> Text {
  first = losses[0]
  var card = "{first.address}, {date_text(first.date)}, {span_text(first.start, first.end)}"
  for lost in losses {
    day = if lost.date == first.date { "" } else { " on {date_text(lost.date)}" }
    span = span_text(lost.start, lost.end)
    card.add(" | Your {span} {lost.kind}{day} has gone.")
    card.add(match in_place_of(lost, own) {
      [] => " | You're no longer needed for {span}{day}."
      spans => " | You're still needed there for {spans.join(" and ")}{day}."
    })
  }

  card
}

// Each flag on an agent's first screen that speaks of a loss, without its cause.
fn lost_cards(client: TestClient) -> List<Text> {
  tab = client.open_tab("/")
  var cards = List<Text>()
  for line in tab.texts(css(".flag h3, .flag .news")) {
    if line.starts_with("3 Mill Lane") or line.starts_with("7 Quay Street") {
      cards.push(line)
    } else {
      cards[cards.size - 1].add(" | {line}")
    }
  }

  tab.close()
  cards.filter(card => ["gone", "needed", "no longer yours"].any(word => card.contains(word)))
}

test "whatever agents lose, read or unread, their flags say what it was, and if they're needed" {
  set_time_limit(3m)
  var dice = random.new(each(1..=6))
  play(() => {
    staff = Team()
    call_off(staff.bo, chain(staff)[1])
    var unreads = List.filled(3, Unreads()), seen = Set<Text>(), still_needed = 0
    for step in 1..=120 {
      before = everything_told(staff)
      act(staff, before, edit dice) catch refusal { expect refusal.kind is :invalid }
      after = everything_told(staff)
      var to_ring = List<Text>()
      for number, name in names {
        unreads[number] = caught_up(unreads[number], staff, number, before, after)
        own = after.filter(it => it.agent == name)
        var cards = List<Text>()
        for id, unread in unreads[number] {
          if own.any(it => it.id == id) { continue }
          seen.add("{if unread.known is none { "unread" } else { "known" }} {unread.last.kind}")
          cards.push(expected_card(all_lost(unread), own))
          if all_lost(unread).first_where(it => in_place_of(it, own).is_empty()) is some(lost) {
            to_ring.push(
              "ring: {name}, {lost.address}, {date_text(lost.date)} {time_text(lost.start)}"
            )
          } else {
            still_needed += 1
          }
        }

        if step % 10 == 0 {
          expect lost_cards(agent(staff, number)).sorted() == cards.sorted()
        }
      }

      expect needing_attention(staff).sorted() == to_ring.sorted()
    }

    // Otherwise the days were too quiet to show anything.
    expect seen.size >= 3 and still_needed > 0
  })
}

// Most of it happens at Mill Lane on Tuesday, so that viewings meet and leave key duties.
fn act(staff: Team, viewings: [Viewing], edit dice: random.Rng) {
  wanted = Appointment {
    date: if dice.below(6) == 0 { wednesday } else { tuesday },
    start: 10 * 60 + dice.below(4) * 30 + if dice.below(5) == 0 { 5 } else { 0 },
    length: if dice.below(5) == 0 { 25 } else { 30 },
  }

  (number, choice) = (dice.below(3), dice.below(30))
  if choice == 0 { return acknowledge_all(agent(staff, number)) }
  if choice < 15 or viewings.is_empty() {
    home_id = if dice.below(6) == 0 { staff.quay } else { staff.mill }
    _ = agent(staff, number).send(Server.reserving.reserve(home_id, wanted, buyer))
    return
  }

  // One that has a doorstep handover on each side is a key duty, or leaves one if it's cancelled.
  linked = viewings.filter(
    it => it.instructions.collect.party is not :office and it.instructions.give.party is not :office
  )
  viewing = linked.get(dice.below(4)) else viewings[dice.below(viewings.size)]
  owner = agent(staff, names.find(viewing.agent) else never)
  if choice < 22 or viewing.instructions.is_key_duty {
    new_agent = id_of(staff.manager, names[number])
    staff.manager.send(Server.amending.reassign(assignment(owner, viewing.id), new_agent))
  } else if choice < 27 {
    call_off(owner, viewing.id)
  } else {
    owner.send(Server.amending.move(viewing.id, wanted))
  }
}
