// The office that most scenes take place in, and what its people do there.
import calls { Edit, Seen }
import time
import server/scenarios { TestClient }
import ../../share/booking { RoundPlan }
import ../../share/listing { Listing }
import ../amending { Assignment }
import ../cancelling { Cancellation }
import ../flags
import ../homes
import ../people
import ../releasing
import ../reserving
import ../viewings
import ./accounts { id_of, invited, signed_in }
import ./calendar { at, tuesday }
import ./samples { appointment, buyer, listing_at, plan_of }

// Mill Lane is 20 minutes from the office, and Quay Street is 10.
pub data Team {
  manager: TestClient,
  ann: TestClient,
  bo: TestClient,
  cy: TestClient,
  mill: Text,
  quay: Text,
}

pub fn Team.new() -> Team {
  manager = signed_in("admin")
  Team {
    ann: invited("Ann").0,
    bo: invited("Bo").0,
    cy: invited("Cy").0,
    mill: manager.send(Server.homes.add(listing_at("3 Mill Lane"))),
    quay: manager.send(Server.homes.add(listing_at("7 Quay Street", travel: 10))),
    manager,
  }
}

// A round to Mill Lane, with a drive of 10 to Quay Street.
pub fn Team.plan(self) -> RoundPlan { plan_of([copy @mill, copy @quay], [10]) }

pub const names: [Str; 3] = ["Ann", "Bo", "Cy"]

pub fn agent(staff: Team, number: Int) -> TestClient { [staff.ann, staff.bo, staff.cy][number] }

// Besides the team's two homes, Church Row is 20 minutes from the office, and Far Farm is 60.
pub data Village { staff: Team, church: Text, farm: Text }

pub fn Village.new() -> Village {
  staff = Team()
  Village {
    church: staff.manager.send(Server.homes.add(listing_at("5 Church Row"))),
    farm: staff.manager.send(Server.homes.add(listing_at("Far Farm", travel: 60))),
    staff,
  }
}

// Mill Lane, a drive of 5, Church Row, a drive of 10, and Quay Street.
pub fn Village.plan(self) -> RoundPlan {
  plan_of([copy @staff.mill, copy @church, copy @staff.quay], [5, 10])
}

// Ann reserves that plan for 10:00. Returns the three ids.
pub fn Village.the_round(self, date: time.Date = tuesday) -> List<Text> {
  reserve_round(@staff.ann, @plan(), "10:00", date)
}

// ## What its people do

// Reserves half an hour, and returns the viewing's id.
pub fn reserve(agent: TestClient, home_id: Str, start: Str, date: time.Date = tuesday) -> Text {
  agent.send(Server.reserving.reserve(home_id, appointment(start, date), buyer))
}

pub fn reserve_round(
  agent: TestClient,
  plan: RoundPlan,
  start: Str,
  date: time.Date = tuesday,
) -> List<Text> {
  agent.send(Server.reserving.reserve_round(plan, date, at(start), buyer))
}

pub fn move_round(agent: TestClient, id: Str, start: Str, date: time.Date = tuesday) {
  agent.send(Server.amending.move_round(id, date, at(start)))
}

pub fn offered(agent: TestClient, id: Str) -> Cancellation {
  agent.send(Server.cancelling.offer(id)) else panic("it can't be cancelled")
}

pub fn call_off(agent: TestClient, id: Str) {
  agent.send(Server.cancelling.cancel(Seen.of(offered(agent, id))))
}

pub fn call_off_round(agent: TestClient, id: Str) {
  offer = agent.send(Server.cancelling.round_offer(id)) else panic("it can't be cancelled")
  agent.send(Server.cancelling.cancel_round(Seen.of(offer)))
}

pub fn say_key_is_in(agent: TestClient, id: Str) { agent.send(Server.releasing.release(id)) }

pub fn acknowledge_all(agent: TestClient) {
  for flag in agent.send(Server.flags.mine()) {
    agent.send(Server.flags.acknowledge(Seen.of(flag.mark)))
  }
}

pub fn assignment(client: TestClient, id: Str) -> Seen<Assignment> {
  viewing = client.send(Server.viewings.one(id))
  (start, end) = (viewing.instructions.start, viewing.instructions.end)
  Seen.of(Assignment { id, agent_id: viewing.agent_id, date: viewing.date, start, end })
}

pub fn give(staff: Team, id: Str, name: Str) {
  staff.manager.send(
    Server.amending.reassign(assignment(staff.manager, id), id_of(staff.manager, name))
  )
}

pub fn assignments(client: TestClient, ids: [Text]) -> Seen<List<Assignment>> {
  Seen.of(ids.map(id => assignment(client, id).value))
}

pub fn give_round(staff: Team, ids: [Text], name: Str) {
  seen = assignments(staff.manager, ids)
  staff.manager.send(Server.amending.reassign_round(ids[0], seen, id_of(staff.manager, name)))
}

// The manager edits a home's listing. It's Mill Lane's, unless another is given.
pub fn relist(staff: Team, home_id: Str? = none, change: fn(edit Listing)) {
  id = home_id else staff.mill
  was = staff.manager.send(Server.homes.one(id)).listing
  var listing = copy was
  change(edit listing)
  _ = staff.manager.send(Server.homes.update(id, Edit.of(was, listing)))
}

pub fn set_disabled(staff: Team, name: Str, is_disabled: Bool = true) {
  staff.manager.send(Server.people.set_disabled(id_of(staff.manager, name), is_disabled))
}
