import tasks
import server/scenarios { anonymous, kill, start, wait }
import ./main { play }
import ./viewings
import ./testing/calendar { monday, tuesday }
import ./testing/samples { appointment, buyer }
import ./testing/team { Team }
import ./testing/told { plans }

with scenarios

test "each agent is told where to get the key and whom to give it to" {
  play(() => {
    Team { ann, bo, cy, mill, .. } = Team()
    _ = team.reserve(ann, mill, "10:00")
    expect plans(ann) == ["office 09:40 > office 10:50"]
    _ = team.reserve(cy, mill, "12:30")
    _ = team.reserve(bo, mill, "10:40")
    _ = team.reserve(bo, mill, "11:10")
    expect plans(ann) == ["office 09:40 > Bo 10:40"]
    expect plans(bo) == ["Ann 10:40 > self 11:10", "self 11:10 > office 12:00"]
    expect plans(cy) == ["office 12:10 > office 13:20"]
  })
}

test "a viewing that the key can't reach is refused, with the reason" {
  play(() => {
    Team { ann, bo, mill, .. } = Team()
    _ = team.reserve(ann, mill, "10:00")
    expect team.reserve(bo, mill, "10:15") fails e
      and e.message == "The key is taken then, for Ann's 10:00–10:30 viewing."
    expect team.reserve(bo, mill, "10:55") fails e
      and e.message
        == "That leaves 25 minutes between Ann's 10:00–10:30 viewing and this viewing. The key needs 40 to go through the office, or at most 15 to be handed over at the door."
    expect team.reserve(bo, mill, "09:00") fails e
      and e.message.starts_with("That leaves 30 minutes between this viewing and Ann's")
    expect plans(bo).is_empty()
  })
}

test "a viewing has to be within the home's hours, and not too far ahead" {
  play(() => {
    Team { ann, mill, .. } = Team()
    for outside in ["00:00", "08:55", "17:35", "23:55"] {
      expect team.reserve(ann, mill, outside) fails e
        and e.message == "That day's viewing hours are 09:00–18:00."
    }

    expect team.reserve(ann, mill, "10:00", monday.plus_days(6) else never) fails e
      and e.message == "This home has no viewing hours on Sun 7 Mar."
    expect team.reserve(ann, mill, "10:00", monday.plus_days(91) else never) fails e
      and e.message == "Viewings can be reserved up to 90 days ahead."
    expect team.reserve(ann, "nowhere", "10:00") fails e and e.kind is :not_found
    _ = team.reserve(ann, mill, "17:30")
  })
}

test "a viewing can be reserved exactly 90 days ahead" {
  play(() => {
    Team { ann, mill, .. } = Team()
    wait(24h)  // From Monday, that would be a Sunday.
    _ = team.reserve(ann, mill, "10:00", tuesday.plus_days(90) else never)
  })
}

test "a viewing today has to leave time to fetch the key" {
  play(() => {
    Team { ann, mill, .. } = Team()
    wait(1h)
    expect team.reserve(ann, mill, "10:20", monday) fails e
      and e.message == "It's too late to get the key to the door by then."
    expect team.reserve(ann, mill, each("09:30", "10:00"), monday) fails e
      and e.message == "That time has already passed."
    _ = team.reserve(ann, mill, "10:25", monday)
    wait(24h)
    expect team.reserve(ann, mill, "17:00", monday) fails e
      and e.message == "That day has already passed."
    expect plans(ann).is_empty()
  })
}

test "nobody is sent to two homes at once, or kept waiting when they're due at another" {
  play(() => {
    Team { ann, bo, mill, quay, .. } = Team()
    _ = team.reserve(ann, mill, "10:00")
    expect team.reserve(ann, quay, "10:55") fails e
      and e.message
        == "You would be needed in two places. The trip to 3 Mill Lane takes 09:40–10:50, counting travel."
    _ = team.reserve(ann, quay, "11:00")
    expect team.reserve(bo, mill, "10:35") fails e
      and e.message.starts_with("Ann would be needed in two places.")
    _ = team.reserve(bo, mill, "10:30")
  })
}

test "three agents race for times that can't go together, and exactly one gets the key" {
  // A simulation of the whole server only tries a few orders, so each order of sending gets its
  // own.
  order = each([0, 1, 2], [0, 2, 1], [1, 0, 2], [1, 2, 0], [2, 0, 1], [2, 1, 0])
  head_start = each(0ms, 1ms)
  play(() => {
    Team { ann, bo, cy, mill, .. } = Team()
    simulate(only: [], () => {
      (agents, starts) = ([copy ann, copy bo, copy cy], ["10:00", "10:00", "10:55"])
      replies = tasks.map_index(3, i => {
        _ = tasks.sleep(head_start * order[i])
        agents[i].post_call(Server.reserving.reserve(mill, appointment(starts[i]), buyer))
      })

      expect replies.count(reply => reply.status() == 200) == 1
      for i, agent in agents {
        expect plans(agent).size == if replies[i].status() == 200 { 1 } else { 0 }
      }
    })
  })
}

test "a viewing is reserved once, even if the server crashes or its disk fails" {
  play(() => {
    Team { ann, mill, .. } = Team()
    same_call = ann.with_header("idempotency-key", "first")
    _ = simulate(
      () => same_call.post_call(Server.reserving.reserve(mill, appointment("10:00"), buyer))
    )
    _ = team.reserve(same_call, mill, "10:00")
    kill()
    start([])
    expect plans(ann) == ["office 09:40 > office 10:50"]
  })
}

test "a buyer is shown to their agent and to a manager, and a visitor sees nothing" {
  play(() => {
    Team { manager, ann, bo, mill, .. } = Team()
    reading = Server.viewings.one(team.reserve(ann, mill, "10:00"))
    expect ann.send(reading).buyer == buyer and manager.send(reading).buyer == buyer
    expect bo.send(reading).buyer is none and bo.send(reading).agent == "Ann"
    expect anonymous().send(reading) fails e and e.kind is :signed_out
    expect team.reserve(anonymous(), mill, "14:00") fails e and e.kind is :signed_out
  })
}
