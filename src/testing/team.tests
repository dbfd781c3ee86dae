// The office that most scenes take place in.
import time
import server/scenarios { TestClient }
import ../../share/clock { time_text }
import ../../share/instructions { Step }
import ../account { signed_in }
import ../homes
import ../people { invited }
import ../reserving
import ../viewings
import ./calendar { tuesday }
import ./samples { appointment, buyer, listing_at }

// Mill Lane is 20 minutes from the office, and Quay Street is 10.
pub data Team {
  manager: TestClient,
  ann: TestClient,
  bo: TestClient,
  cy: TestClient,
  mill: Text,
  quay: Text,
}

pub fn Team.new() -> Team {
  manager = signed_in("admin")
  Team {
    ann: invited("Ann").0,
    bo: invited("Bo").0,
    cy: invited("Cy").0,
    mill: manager.send(Server.homes.add(listing_at("3 Mill Lane"))),
    quay: manager.send(Server.homes.add(listing_at("7 Quay Street", travel: 10))),
    manager,
  }
}

// Reserves half an hour, and returns the viewing's id.
pub fn reserve(agent: TestClient, home_id: Str, start: Str, date: time.Date = tuesday) -> Text {
  agent.send(Server.reserving.reserve(home_id, appointment(start, date), buyer))
}

// An agent's instructions in short, as in "office 09:40 > Bo 10:30". A key duty is in brackets.
pub fn plans(agent: TestClient) -> List<Text> {
  agent.send(Server.viewings.mine()).map(viewing => {
    steps = "{short(viewing.instructions.collect)} > {short(viewing.instructions.give)}"
    if viewing.instructions.is_key_duty { "({steps})" } else { steps }
  })
}

pub fn short(step: Step) -> Text {
  party = match step.party {
    :office => "office"
    :same_agent => "self"
    :colleague(_, name) => name
  }

  "{party} {time_text(step.at)}"
}
