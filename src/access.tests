import calls { Edit }
import server/access_test { Customer }
import server/scenarios { TestClient, anonymous, wait }
import server/two_worlds
import ../share/booking { RoundPlan }
import ../share/clock { time_text }
import ../share/listing { Listing }
import ./amending
import ./availability
import ./finding
import ./homes
import ./main { play }
import ./office
import ./people
import ./reserving
import ./testing/accounts { invited, signed_in }
import ./testing/calendar { at, monday, tuesday, wednesday }
import ./testing/samples { appointment, listing_at, plan_of }
import ./testing/team {
  Team, assignment, assignments, call_off, call_off_round, move_round, reserve_round, say_key_is_in,
}

// This fails if a user can see or change what's another's, or use what's only for staff. It finds
// each export by itself. What the whole office is meant to share is listed here.
test "each route keeps users apart" with scenarios {
  set_time_limit(5m)
  access_test.run(play, set_up_users, [
    :shared("/_calls/reset/*"),
    :shared("/_calls/homes/list"),
    :shared("/_calls/homes/one"),
    :shared("/_calls/reserving/reserve"),
    :shared("/_calls/reserving/reserve_round"),
    :shared("/_calls/viewings/one"),
    :shared("/_calls/viewings/round"),
    :shared("/_calls/diary/day"),
    :shared("/_calls/finding/search"),
    :shared("/_calls/availability/for_new"),
    :shared_reply("/_calls/availability/for_move"),
    :shared("/_calls/availability/for_new_round"),
    :shared_reply("/_calls/availability/for_round_move"),
    :shared("/_calls/office/clock"),
    :shared("/_calls/amending/allowed"),
    :shared("/_calls/cancelling/offer"),
    :shared("/_calls/cancelling/round_offer"),
  ])
}

// The test above lets a `:shared` route send anything. This one plays a scene twice, changing only
// a secret, and fails if any route then sends an outsider something different. The next one does
// the same for a buyer's details.
test "only a manager can tell what an agent's email address is" with scenarios {
  set_time_limit(5m)
  two_worlds.run(play, worlds => {
    (admin, (bo, _)) = (signed_in("admin"), invited("bo"))
    mill = admin.send(Server.homes.add(listing_at("3 Mill Lane")))
    _ = worlds.secretly_either(
      owner: admin,
      outsiders: [bo, anonymous()],
      () => admin.post_call(Server.people.invite("Ann", "ann@example.com", :agent)),
      () => admin.post_call(Server.people.invite("Ann", "amy@example.com", :agent)),
    )
    id = team.reserve(bo, mill, "10:00")
    plan = plan_of([copy mill, admin.send(Server.homes.add(listing_at("7 Quay Street")))], [5])
    round_ids = reserve_round(bo, plan, "14:00")
    for outsider in [copy bo, anonymous()] {
      probe(outsider, mill, id, "ann@example.com")
      probe_rounds(outsider, plan, round_ids[0])
    }
  })
}

test "another agent can't tell who a viewing's buyer is" with scenarios {
  set_time_limit(5m)
  two_worlds.run(play, worlds => {
    office = Team()
    wanted = appointment("10:00")
    _ = worlds.secretly_either(
      owner: office.ann,
      outsiders: [office.bo, anonymous()],
      () => office.ann.post_call(Server.reserving.reserve(office.mill, wanted, Buyer {
        name: "Mr Shah",
        contact: "0111",
        notes: "Cash",
      })),
      () => office.ann.post_call(Server.reserving.reserve(office.mill, wanted, Buyer {
        name: "Ms Lund",
        contact: "0222",
        notes: "Chain",
      })),
    )

    // Bo is refused because of that viewing, and then reserves beside it.
    for start in ["10:15", "10:55"] {
      expect team.reserve(office.bo, office.mill, start) fails e and e.kind is :invalid
    }

    id = team.reserve(office.bo, office.mill, "10:30")
    plan = office.plan()
    round_ids = reserve_round(office.bo, plan, "14:00")
    for outsider in [copy office.bo, anonymous()] {
      probe(outsider, office.mill, id, "Mr Shah")
      probe_rounds(outsider, plan, round_ids[0])
    }

    call_off_round(office.bo, reserve_round(office.bo, plan, "10:00", wednesday)[0])
  })
}

test "another agent can't tell who a round's buyer is" with scenarios {
  set_time_limit(5m)
  two_worlds.run(play, worlds => {
    office = Team()
    plan = office.plan()
    reserving_for = [
      Buyer { name: "Mr Shah", contact: "0111", notes: "Cash" },
      Buyer { name: "Ms Lund", contact: "0222", notes: "Chain" },
    ].map(buyer => Server.reserving.reserve_round(plan, tuesday, at("10:00"), buyer))
    _ = worlds.secretly_either(
      owner: office.ann,
      outsiders: [office.bo, anonymous()],
      () => office.ann.post_call(reserving_for[0]),
      () => office.ann.post_call(reserving_for[1]),
    )

    (round_ids, id) =
      (reserve_round(office.bo, plan, "14:00"), team.reserve(office.bo, office.mill, "17:00"))
    for outsider in [copy office.bo, anonymous()] {
      probe(outsider, office.mill, id, "Mr Shah")
      probe_rounds(outsider, plan, round_ids[0])
    }

    call_off_round(office.bo, reserve_round(office.bo, plan, "10:00", wednesday)[0])
  })
}

// Makes the calls whose arguments two_worlds can't make up, with a guess at the secret in each
// text.
fn probe(outsider: TestClient, home_id: Str, viewing_id: Str, guess: Str) {
  guessed = Listing { ..listing_at(guess), area: guess, summary: guess, notes: guess }
  _ = outsider.post_call(Server.homes.add(guessed))
  _ = outsider.post_call(Server.homes.update(home_id, Edit.of(listing_at("3 Mill Lane"), guessed)))
  for date in [some(tuesday), some(monday), none] {
    _ = outsider.post_call(Server.availability.for_new(home_id, date, 30))
    _ = outsider.post_call(Server.availability.for_move(viewing_id, date, none))
  }

  for typed in [guess, "0111", "Mill Lane"] { _ = outsider.post_call(Server.finding.search(typed)) }
  _ = outsider.post_call(Server.amending.move(viewing_id, appointment("10:15")))
}

fn probe_rounds(outsider: TestClient, plan: RoundPlan, viewing_id: Str) {
  _ = outsider.post_call(Server.reserving.reserve_round(plan, tuesday, at("10:15"), samples.buyer))
  _ = outsider.post_call(Server.amending.move_round(viewing_id, tuesday, at("10:15")))
  for date in [some(tuesday), none] {
    _ = outsider.post_call(Server.availability.for_new_round(plan, date))
    _ = outsider.post_call(Server.availability.for_round_move(viewing_id, date))
  }
}

// This is called for each of two users, on one server. If the test can't make an export work, it
// prints a line to add here, and a release waits for that.
fn set_up_users(name: Str) -> Customer {
  ((agent, _), (signed_out, _), manager) =
    (invited(name), invited("old-{name}"), signed_in("admin"))
  expect signed_out.post("/_calls/sign_out", "").status() == 204
  (leaver, leaver_id) = invited("left-{name}", :manager)
  home_id = manager.send(Server.homes.add(listing_at("1 {name} Road")))
  buyer = Buyer { name: "Mrs {name}", contact: "", notes: "" }
  ids = ["09:00", "14:00", "16:00"].map(
    start => agent.send(Server.reserving.reserve(home_id, appointment(start), buyer))
  )
  agent.send(Server.amending.move(ids[0], appointment("10:00")))
  manager.send(Server.amending.reassign(assignment(manager, ids[1]), leaver_id))
  call_off(agent, ids[2])
  end_a_key_duty(agent, home_id, buyer)
  plan = plan_of([copy home_id, manager.send(Server.homes.add(listing_at("2 {name} Road")))], [5])
  rounds = ["09:00", "12:00", "15:00"].map(
    start => agent.send(Server.reserving.reserve_round(plan, wednesday, at(start), buyer))
  )
  move_round(agent, rounds[0][0], "09:30", wednesday)
  manager.send(
    Server.amending.reassign_round(rounds[1][0], assignments(manager, rounds[1]), leaver_id)
  )
  call_off_round(agent, rounds[2][0])
  Customer {
    people: [agent],
    staff: [copy manager],  // They may see every user's data.
    staff_only: [
      "/_calls/people/* /_calls/amending/reassign /_calls/amending/reassign_round /_calls/office/* except /_calls/office/clock",
      "/_calls/homes/add /_calls/homes/update /_calls/homes/set_on_market /_calls/attention/list",
    ],
    refused: [(signed_out, "/_calls/account/me")],
    leavers: [(leaver, manager.new_call(Server.people.set_disabled(leaver_id, true)))],
  }
}

// Reserves a viewing today, and cancels it once the key is due to have been collected.
fn end_a_key_duty(agent: TestClient, home_id: Str, buyer: Buyer) {
  start = time_text(agent.send(Server.office.clock()).now.minute / 5 * 5 + 25)
  id = agent.send(Server.reserving.reserve(home_id, appointment(start, monday), buyer))
  wait(5m)
  call_off(agent, id)
  say_key_is_in(agent, id)
}
