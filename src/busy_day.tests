// A long, random morning in the office. After each step this follows every key by nothing but what
// the agents have been told, and checks that they were flagged exactly when that changed.
import calls { Edit }
import random
import server/scenarios { TestClient, wait }
import ../share/booking { Appointment }
import ../share/instructions { Instructions }
import ./amending
import ./availability
import ./flags
import ./main { play }
import ./reserving
import ./viewings { Viewing }
import ./testing/accounts { id_of }
import ./testing/calendar { monday }
import ./testing/samples { buyer }
import ./testing/team {
  Team, acknowledge_all, agent, assignment, call_off, names, relist, say_key_is_in,
}
import ./testing/told { check_flags, everything_told, follow_key }

with scenarios

test "every key gets round, and everyone is told, however the morning goes" {
  set_time_limit(3m)
  var dice = random.new(each(1..=6))
  play(() => {
    staff = Team()
    var handovers = 0
    for _ in 0..90 {
      (actor, before) = (dice.below(3), everything_told(staff))
      subject = act(staff, actor, edit dice) catch refusal {
        expect refusal.kind is :invalid
        expect everything_told(staff).map(it => it.instructions)
          == before.map(it => it.instructions)
        continue
      }

      after = everything_told(staff)
      for home_id in [copy staff.mill, copy staff.quay] {
        follow_key(after.filter(it => it.home_id == home_id))
      }

      check_flags(staff, before, after, if subject is some(id) { [copy id] } else { [] })
      handovers += after.count(it => it.instructions.give.party is :colleague(_, _))
    }

    expect handovers > 20  // Otherwise the morning was too quiet to show anything.
  })
}

test "a flag that nobody acknowledges lasts until its agent moves or cancels that viewing" {
  set_time_limit(3m)
  var dice = random.new(each(1..=3))
  play(() => {
    staff = Team()
    var kept = 0
    for _ in 0..60 {
      (actor, before, marks) = (dice.below(3), everything_told(staff), flagged_ids(staff))
      subject = act(staff, actor, edit dice) catch _ { none }
      resave_everything(staff, actor)

      (after, still_flagged) = (everything_told(staff), flagged_ids(staff))
      for (number, id) in marks {
        is_own_doing =
          number == actor and subject == id and span_of(id, before) != span_of(id, after)
        expect is_own_doing or still_flagged.has((number, id))
      }

      kept += still_flagged.size
    }

    expect kept > 20  // Otherwise the morning was too quiet to show anything.
  })
}

test "every key still gets round, and everyone is told, when agents say that it's at the office" {
  set_time_limit(3m)
  var dice = random.new(each(1..=6))
  play(() => {
    staff = Team()
    for home_id in [copy staff.mill, copy staff.quay] {
      var start = 9 * 60 + 30
      while start < 13 * 60 {
        wanted = Appointment { date: monday, start, length: 20 }
        _ = agent(staff, dice.below(3)).post_call(Server.reserving.reserve(home_id, wanted, buyer))
        start += 20 + [0, 15, 40, 45][dice.below(4)]
      }
    }

    var ended = 0
    for _ in 0..48 {
      wait(5m)
      for viewing in everything_told(staff) {
        if viewing.stage is :under_way and not viewing.instructions.is_key_duty {
          call_off(agent_of(staff, viewing), viewing.id)
        }
      }

      for number in 0..3 { acknowledge_all(agent(staff, number)) }
      before = everything_told(staff)
      duties = before.filter(it => it.instructions.is_key_duty and it.stage is not :over)
      duty = duties.get(dice.below(3)) else continue
      say_key_is_in(agent_of(staff, duty), duty.id) catch refusal {
        expect refusal.kind is :invalid and everything_told(staff) == before
        continue
      }

      after = everything_told(staff)
      follow_key(after.filter(it => it.home_id == duty.home_id))
      check_flags(staff, before, after, [copy duty.id])
      ended += 1
    }

    expect ended > 2  // Otherwise the morning was too quiet to show anything.
  })
}

fn agent_of(staff: Team, viewing: Viewing) -> TestClient {
  agent(staff, names.find(viewing.agent) else never)
}

// Each comes after its agent's number.
fn flagged_ids(staff: Team) -> List<(Int, Text)> {
  List
    .filled_by(3, number => {
      agent(staff, number)
        .send(Server.flags.mine())
        .map(flag => (Int(number), flag.mark.viewing_id))
    })
    .flat_map(it => it)
}

fn span_of(id: Str, viewings: [Viewing]) -> (Int, Int)? {
  plan = (try viewings.first_where(it => it.id == id)).instructions
  (plan.start, plan.end)
}

// Asks for each of an agent's viewings to be just as it is. It may be too late to.
fn resave_everything(staff: Team, number: Int) {
  (client, agent_id) = (agent(staff, number), id_of(staff.manager, names[number]))
  for viewing in client.send(Server.viewings.mine()) {
    (id, Instructions { start, end, .. }) = (viewing.id, viewing.instructions)
    same_time = Appointment { date: monday, start, length: end - start }
    _ = client.post_call(Server.amending.move(id, same_time))
    _ = client.post_call(Server.amending.update_buyer(id, Edit.of(buyer, buyer)))
    _ = staff.manager.post_call(Server.amending.reassign(assignment(client, id), agent_id))
  }
}

// Does one thing, and returns the id of the viewing that the agent acted on, if any.
fn act(staff: Team, actor: Int, edit dice: random.Rng) -> Text? {
  (client, home_id) =
    (agent(staff, actor), if dice.below(4) == 0 { staff.quay } else { staff.mill })
  wanted = Appointment { date: monday, start: 10 * 60 + dice.below(40) * 5, length: 20 }
  own = client.send(Server.viewings.mine())
    .filter(it => it.stage is :to_come | :under_way and not it.instructions.is_key_duty)
  choice = dice.below(12)
  if choice < 7 or own.is_empty() { return reserve_as_offered(client, home_id, wanted) }

  id = copy own[dice.below(own.size)].id
  match choice {
    7 => call_off(client, id) catch refusal {
      panic("a cancellation was refused: {refusal.message}")
    }
    8 => client.send(Server.amending.move(id, wanted))
    9 => {
      new_agent = id_of(staff.manager, names[dice.below(3)])
      staff.manager.send(Server.amending.reassign(assignment(client, id), new_agent))
    }
    10 => relist(staff, home_id, listing => listing.travel = 10 + dice.below(4) * 5)
    else => wait(15m)
  }

  if choice <= 8 { id } else { none }
}

// The server accepts just the times that it offers, and gives the instructions that it showed.
fn reserve_as_offered(client: TestClient, home_id: Str, wanted: Appointment) -> Text {
  openings = client.send(Server.availability.for_new(home_id, wanted.date, wanted.length)).openings
  outlook = openings.first_where(it => it.start == wanted.start)?.outlook
  id = client.send(Server.reserving.reserve(home_id, wanted, buyer)) catch refusal {
    expect outlook is none or outlook == :refused(refusal.message)
    fail refusal
  }

  expect outlook is some(:free(preview))
    and preview.instructions == client.send(Server.viewings.one(id)).instructions
  id
}
