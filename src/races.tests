// Three agents reserve, move and cancel at one home, all at once. Their calls, taken one at a time
// in some order, have to get the same answers from a plain model of NOTES.md, and leave the same
// diary. So this also shows that whatever the rules allow is accepted.
import calls { Seen }
import concurrency_check { Call, Timing }
import json
import tasks
import server/scenarios { Reply, TestClient }
import ../share/booking { Appointment }
import ./amending
import ./cancelling { Cancellation }
import ./diary
import ./main { play }
import ./reserving
import ./testing/calendar { tuesday }
import ./testing/samples { buyer }
import ./testing/team { Team, names }

with scenarios

// ## The model, for a home that's 20 minutes away and has a wait of 15

// Every viewing lasts 20 minutes, so taking one out of a chain can strand the key.
data Visit { name: Text, agent: Text, start: Int, is_duty: Bool = false }

fn can_follow(earlier: Visit, later: Visit) -> Bool {
  gap = later.start - (earlier.start + 20)
  0 <= gap <= 15 or gap >= 40
}

// The visits in order, without the key duties that nobody needs, or none if the key is stranded.
fn settled(visits: [Visit]) -> List<Visit>? {
  ordered = visits.sorted_by(visit => visit.start)
  viewings = ordered.filter(visit => not visit.is_duty)
  kept = ordered.filter(visit => {
    if not visit.is_duty { return true }
    giver = viewings.last_where(it => it.start < visit.start) else return false
    taker = viewings.first_where(it => it.start > visit.start) else return false
    not can_follow(giver, taker)
  })

  if every i in 1..kept.size { can_follow(kept[i - 1], kept[i]) } { kept } else { none }
}

type Request = place(Visit) | cancel(name: Text, leaves_key_duty: Bool) | look(List<Visit>)

// The diary after a request, or none if it should be refused.
fn answer(visits: [Visit], request: Request) -> List<Visit>? {
  match request {
    :place(new) => {
      others = visits.filter(
        it => it.name != new.name and not (it.is_duty and (it.start - new.start).abs() < 20)
      )
      settled(others + [copy new])
    }
    :cancel(name, leaves_key_duty) => {
      after = settled(visits.map(it => Visit { ..it, is_duty: it.is_duty or it.name == name }))
        else panic("a cancellation never strands the key")
      if after.any(it => it.name == name) == leaves_key_duty { after } else { none }
    }
    :look(seen) => if seen == visits.map(it => Visit { ..it, name: "" }) {
      visits.list()
    } else {
      none
    }
  }
}

// ## The server

// A start from 10:00 to 11:50.
type Mark = Int where 0 <= it <= 11

type Action = reserve | move | cancel(expects_key_duty: Bool)
data Step { action: Action, mark: Mark }
data Outcome { is_accepted: Bool, body: Text = "" }

fn start_at(mark: Mark) -> Int { 10 * 60 + mark * 10 }

fn record(request: Request, send: concurrent fn() -> Reply) -> Call<Request, Outcome> {
  concurrency_check.call(request, Timing { gaps: [0ms, 1ms, 3ms] }, _ => {
    reply = send()
    expect reply.status() is 200 | 204 | 400 | 409  // A refusal has to be meant, and not a fault.
    Outcome { is_accepted: reply.status() < 300, body: reply.body }
  })
}

// The diary as the manager sees it, with no ids.
fn look(staff: Team) -> List<Visit> {
  lanes = staff.manager.send(Server.diary.day(tuesday)).lanes
  lane = lanes.first_where(it => it.home_id == staff.mill) else never
  lane.visits.map(it => Visit {
    name: "",
    agent: it.agent,
    start: it.instructions.start,
    is_duty: it.instructions.is_key_duty,
  })
}

// An agent's latest viewing, and the id that the server gave it.
data Booking { visit: Visit, id: Text }

// An agent moves or cancels their latest viewing. With none, they reserve one.
fn take_steps(
  agent: TestClient,
  home_id: Str,
  first: Booking,
  steps: [Step],
) -> List<Call<Request, Outcome>> {
  var latest: Booking? = first, made = List<Call<Request, Outcome>>()
  for number, step in steps {
    start = start_at(step.mark)
    wanted = Appointment { date: tuesday, start, length: 20 }
    match (step.action, copy latest) {
      (:move, some(own)) => {
        visit = Visit { ..own.visit, start }
        call = record(:place(visit), () => agent.post_call(Server.amending.move(own.id, wanted)))
        if call.result?.is_accepted == true { latest = Booking { ..own, visit } }
        made.push(call)
      }
      (:cancel(leaves_key_duty), some(own)) => {
        seen = Seen.of(Cancellation {
          id: own.id,
          date: tuesday,
          start: own.visit.start,
          end: own.visit.start + 20,
          leaves_key_duty,
        })

        call = record(
          :cancel(own.visit.name, leaves_key_duty),
          () => agent.post_call(Server.cancelling.cancel(seen)),
        )
        if call.result?.is_accepted == true { latest = none }
        made.push(call)
      }
      else => {
        visit = Visit { name: "{first.visit.agent} {number}", agent: first.visit.agent, start }
        call = record(
          :place(visit),
          () => agent.post_call(Server.reserving.reserve(home_id, wanted, buyer)),
        )
        if call.result is some(outcome) and outcome.is_accepted {
          latest = Booking { visit, id: json.decode<Text>(outcome.body) }
        }

        made.push(call)
      }
    }
  }

  made
}

test "whatever three agents do at once, each gets the answer that the rules give" (
  steps: [[Step; 4]; 3],
) {
  set_time_limit(2m)
  play(() => {
    staff = Team()
    agents = [copy staff.ann, copy staff.bo, copy staff.cy]

    // They start back to back, from 10:30.
    chain = List.filled_by(3, i => {
      visit = Visit { name: names[i], agent: names[i], start: start_at(3 + 2 * i) }
      wanted = Appointment { date: tuesday, start: visit.start, length: 20 }
      Booking { visit, id: agents[i].send(Server.reserving.reserve(staff.mill, wanted, buyer)) }
    })

    var made = tasks.map_index(3, i => take_steps(agents[i], staff.mill, chain[i], steps[i]))
    made.push([
      concurrency_check.call(Request.look(look(staff)), Timing {}, _ => Outcome {
        is_accepted: true,
      }),
    ])
    expect concurrency_check.find_violation(
      chain.map(it => it.visit),
      concurrency_check.merge(made),
      (edit visits, call) => {
        after = answer(visits, call.request)
        if after is some(changed) { visits = changed }
        call.result?.is_accepted == (after is not none)
      },
    ) is none
  })
}
