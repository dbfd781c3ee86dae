// A long, random day of rounds and ordinary viewings. A plain model of the rules in NOTES.md says
// which rounds should be accepted, and after each step all that the agents have been told is
// checked.
import calls { CallError, Seen }
import random
import tasks
import server/scenarios { TestClient, wait }
import ../share/booking { Appointment, RoundPlan }
import ../share/clock { time_text }
import ./amending
import ./availability
import ./cancelling
import ./diary
import ./main { play }
import ./reserving
import ./viewings { Viewing }
import ./testing/accounts { id_of }
import ./testing/calendar { monday, tuesday }
import ./testing/samples { buyer, plan_of }
import ./testing/team {
  Team, Village, agent, assignments, call_off, call_off_round, give_round, move_round, names,
  offered, relist, reserve_round, say_key_is_in,
}
import ./testing/told { check_flags, everything_told, follow_key, plans, thrice }

with scenarios

// ## The model

// What everyone has been told, and the travel time that each home's day is planned with.
data Day { now: Int, told: List<Viewing>, travel: Map<Text, Int> }

fn look(staff: Team) -> Day {
  shown = staff.manager.send(Server.diary.day(monday))
  Day {
    now: shown.now.minute,
    told: everything_told(staff),
    travel: Map.of(shown.lanes, it => (it.home_id, it.travel)),
  }
}

fn Day.travel_to(self, home_id: Str) -> Int { @travel.get(home_id) else never }

data Visit { home_id: Text, start: Int, end: Int }

fn Day.stops(self, round_id: Str) -> List<Viewing> {
  @told.filter(it => it.instructions.round?.id == round_id)
}

fn visit_of(viewing: Viewing, later_by: Int = 0) -> Visit {
  plan = viewing.instructions
  Visit { home_id: viewing.home_id, start: plan.start + later_by, end: plan.end + later_by }
}

fn Day.leaves_and_back(self, visits: [Visit]) -> (Int, Int) {
  (first, last) = (visits[0], visits[visits.size - 1])
  (first.start - @travel_to(first.home_id), last.end + @travel_to(last.home_id))
}

fn Day.has_time_to_drive(self, visits: [Visit]) -> Bool {
  every i in 1..visits.size {
    difference = @travel_to(visits[i].home_id) - @travel_to(visits[i - 1].home_id)
    visits[i].start - visits[i - 1].end >= max(5, difference.abs())
  }
}

// When a viewing keeps its key, and its agent, from the office.
fn Day.away(self, viewing: Viewing) -> (Int, Int) {
  (plan, travel) = (viewing.instructions, @travel_to(viewing.home_id))
  if plan.round is not none { return (plan.collect.at, plan.give.at) }
  (plan.start - travel, plan.give.at + if plan.give.party is :office { 0 } else { travel })
}

// Whether that agent can make these visits as a round. `own_id` is the round's, if it has one.
fn Day.fits(self, name: Str, visits: [Visit], own_id: Str) -> Bool {
  (leaves, back) = @leaves_and_back(visits)
  in_the_way = @told.filter(
    it => it.instructions.round?.id != own_id
      and (it.agent == name or visits.any(visit => visit.home_id == it.home_id))
  )
  @now < leaves
    and visits.all(visit => 9 * 60 <= visit.start and visit.end <= 18 * 60)
    and @has_time_to_drive(visits)
    and in_the_way.all(it => @away(it).1 <= leaves or back <= @away(it).0)
}

// ## The day

test "rounds are accepted just when they fit, and every key and agent gets round" {
  set_time_limit(3m)
  var dice = random.new(each(1..=8))
  play(() => {
    village = Village()
    staff = village.staff
    homes: List<Text> = [staff.mill, village.church, staff.quay, village.farm]
    var changed_rounds = 0, duties = 0
    for _ in 0..150 {
      before = look(staff)
      subjects = act(staff, homes, before, edit dice) catch refusal {
        expect refusal.kind is :invalid and look(staff).told == before.told
        continue
      }

      after = look(staff)
      for home_id in homes { follow_key(after.told.filter(it => it.home_id == home_id)) }
      check_rounds(before, after)
      check_flags(staff, before.told, after.told, subjects)
      if rounds_in(before) != rounds_in(after) { changed_rounds += 1 }
      duties += after.told.count(it => it.instructions.is_key_duty)
    }

    expect changed_rounds > 10 and duties > 0  // Otherwise the day was too quiet to show anything.
  })
}

fn rounds_in(day: Day) -> List<Text> {
  day.told.filter_map(
    it => it.instructions.round.map(round => "{it.agent} {round.leaves} {round.back}")
  )
}

// Does one thing, and returns the ids of the viewings that their agent acted on.
fn act(staff: Team, homes: [Text], day: Day, edit dice: random.Rng) -> List<Text> {
  actor = dice.below(3)
  (client, name) = (agent(staff, actor), names[actor])
  begins = min(day.now / 5 * 5 + 10 + dice.below(70) * 5, 17 * 60 + 30)
  own = day.told.filter(
    it => it.agent == name and it.instructions.round is not none and it.stage is not :over
  )
  choice = dice.below(12)
  match choice {
    0 => relist(staff, homes[dice.below(3)], listing => listing.travel = 10 + dice.below(3) * 5)
    1 => wait(20m)
    2 => {
      if day.told.first_where(
        it => it.agent == name
          and it.instructions.round is none
          and it.stage is :to_come
          and not it.instructions.is_key_duty
      ) is some(viewing) {
        call_off(client, viewing.id)
        return [copy viewing.id]
      }

      wanted = Appointment { date: monday, start: begins, length: 20 }
      return [client.send(Server.reserving.reserve(homes[dice.below(4)], wanted, buyer))]
    }
    else => {
      if choice > 5 and not own.is_empty() {
        chosen = own.last_where(it => it.stage is :under_way) else own[dice.below(own.size)]
        return change_round(staff, actor, day, chosen, begins, edit dice)
      }

      var order = homes[..if dice.below(5) == 0 { 4 } else { 3 }].list()
      dice.shuffle(edit order)
      order.truncate(2 + dice.below(2))
      plan = plan_of(order, List.filled_by(order.size - 1, _ => [5, 10, 10, 15, 50][dice.below(5)]))

      // The soonest that it fits is hard against something else, or about to leave.
      soonest = List
        .filled_by(9 * 12, mark => 9 * 60 + mark * 5)
        .first_where(it => day.fits(name, visits_for(plan, it), "new"))
      return reserve_as_modelled(
        client,
        name,
        day,
        plan,
        if choice % 2 == 0 { begins } else { soonest else begins },
      )
    }
  }

  []
}

// The server offers and accepts just what the model does.
fn reserve_as_modelled(
  client: TestClient,
  name: Str,
  day: Day,
  plan: RoundPlan,
  begins: Int,
) -> List<Text> {
  found = client.send(Server.availability.for_new_round(plan, monday))
  for minute in 9 * 60..18 * 60 by 5 {
    is_offered = found.openings.any(it => it.start == minute and it.outlook is :free(_))
    expect is_offered == day.fits(name, visits_for(plan, minute), "new")
  }

  expect_if(
    day.fits(name, visits_for(plan, begins), "new"),
    () => reserve_round(client, plan, time_text(begins), monday),
  )
}

fn visits_for(plan: RoundPlan, begins: Int) -> List<Visit> {
  List.filled_by(plan.stops.size, i => {
    start = begins + 30 * i + plan.drives[..i].sum(drive => Int(drive))
    Visit { home_id: plan.stops[i].home_id, start, end: start + 30 }
  })
}

// The call has to succeed if it's allowed, and be refused if it isn't.
fn expect_if<T: Owned>(is_allowed: Bool, call: fn() -> T fails CallError) -> T {
  reply = call() catch refusal {
    expect not is_allowed
    fail refusal
  }

  expect is_allowed
  reply
}

fn change_round(
  staff: Team,
  actor: Int,
  day: Day,
  chosen: Viewing,
  begins: Int,
  edit dice: random.Rng,
) -> List<Text> {
  (client, round) = (agent(staff, actor), chosen.instructions.round else never)
  stops = day.stops(round.id)
  (ids, is_to_come) = (stops.map(it => it.id), day.now < round.leaves)
  if chosen.instructions.is_key_duty {
    expect_if(true, () => say_key_is_in(client, chosen.id))
    return [copy chosen.id]
  }

  choice = dice.below(6)
  if choice < 2 {
    visits = stops.map(it => visit_of(it, later_by: begins - stops[0].instructions.start))
    expect_if(
      is_to_come and day.fits(chosen.agent, visits, round.id),
      () => move_round(client, chosen.id, time_text(begins), monday),
    )
    return ids
  }

  if choice == 2 or chosen.instructions.start <= day.now {
    taker = names[dice.below(3)]
    expect_if(
      is_to_come and day.fits(taker, stops.map(it => visit_of(it)), round.id),
      () => give_round(staff, ids, taker),
    )
    return []
  }

  expect_if(true, () => if choice == 3 {
    call_off_round(client, chosen.id)
  } else {
    call_off(client, chosen.id)
  })

  check_nothing_is_longer(day, look(staff))
  if choice == 3 { ids } else { [copy chosen.id] }
}

fn check_nothing_is_longer(before: Day, after: Day) {
  for viewing in after.told {
    was = before.told.first_where(it => it.id == viewing.id) else never
    expect visit_of(viewing) == visit_of(was) and viewing.agent == was.agent
    expect before.away(was).0 <= after.away(viewing).0
      and after.away(viewing).1 <= before.away(was).1
  }
}

fn check_rounds(before: Day, after: Day) {
  for viewing in after.told {
    round = viewing.instructions.round else continue
    (plan, stops) = (viewing.instructions, after.stops(round.id))
    visits = stops.map(it => visit_of(it))
    expect plan.collect.party is :office and plan.give.party is :office
    expect after.has_time_to_drive(visits) and stops.all(it => it.agent == viewing.agent)

    if before.stops(round.id).first()?.instructions is some(was) and was.collect.at <= before.now {
      expect (plan.collect.at, plan.give.at) == (was.collect.at, was.give.at)
    } else {
      expect stops.size >= 2 and (plan.collect.at, plan.give.at) == after.leaves_and_back(visits)
    }

    for other in after.told {
      if other.agent != viewing.agent or stops.has(other) { continue }
      expect after.away(other).1 <= plan.collect.at or plan.give.at <= after.away(other).0
    }
  }
}

// ## At the same time

test "of three agents who ask for the same keys at once, one gets them all" {
  play(() => {
    village = Village()
    staff = village.staff
    homes: List<Text> = [staff.mill, village.church, staff.quay]
    statuses = tasks.map_index(3, i => {
      plan = plan_of(homes[i..] + homes[..i], [10, 10])
      agent(staff, i).post_call(Server.reserving.reserve_round(plan, tuesday, 600, buyer)).status()
    })

    expect statuses.sorted() == [200, 400, 400]
    scenarios.kill()
    scenarios.start([])
    expect List.filled_by(3, i => plans(agent(staff, i)).size)
      == statuses.map(it => if it == 200 { 3 } else { 0 })
  })
}

test "a round that's moved, given away and cancelled at once stays in one piece" {
  play(() => {
    village = Village()
    (staff, ids) = (village.staff, village.the_round())
    (offer, seen, bo_id) =
      (offered(staff.ann, ids[0]), assignments(staff.manager, ids), id_of(staff.manager, "Bo"))
    delays = [each(0ms, 2ms), each(0ms, 3ms), 1ms]
    [is_moved, is_cancelled, is_given] = tasks.map_index(3, i => {
      wait(delays[i])
      reply = match i {
        0 => staff.ann.post_call(Server.amending.move_round(ids[1], tuesday, 14 * 60))
        1 => staff.ann.post_call(Server.cancelling.cancel(Seen.of(offer)))
        else => staff.manager.post_call(Server.amending.reassign_round(ids[1], seen, bo_id))
      }

      expect reply.status() < 500
      reply.status() < 300
    }) else never

    // The manager's call goes through only if it's first, and then Ann's don't.
    expect is_given == not (is_moved or is_cancelled)
    expect plans(if is_given { staff.bo } else { staff.ann }) == match (is_moved, is_cancelled) {
      (false, false) => thrice("office 09:40 > office 11:55")
      (true, false) => thrice("office 13:40 > office 15:55")
      (false, true) => thrice("office 10:15 > office 11:55")[1..].list()
      (true, true) => thrice("office 13:40 > office 15:20")[1..].list()
    }
  })
}
