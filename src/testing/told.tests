// What the server tells people, in a short form to compare, and checks of it.
import time
import server/scenarios { TestClient }
import ../../share/clock { date_text, span_text, time_text }
import ../../share/instructions { Instructions, Step }
import ../../share/search_text { SearchText }
import ../attention
import ../diary
import ../finding { Findings }
import ../flags { DatedPlan }
import ../viewings { Viewing }
import ./calendar { tuesday }
import ./team { Team, acknowledge_all, agent, names }

// An agent's instructions in short, as in "office 09:40 > Bo 10:30". A key duty is in brackets.
pub fn plans(agent: TestClient) -> List<Text> {
  agent.send(Server.viewings.mine()).map(viewing => {
    steps = "{short(viewing.instructions.collect)} > {short(viewing.instructions.give)}"
    if viewing.instructions.is_key_duty { "({steps})" } else { steps }
  })
}

pub fn short(step: Step) -> Text {
  party = match step.party {
    :office => "office"
    :same_agent => "self"
    :colleague(_, name) => name
  }

  "{party} {time_text(step.at)}"
}

// Three viewings' instructions, as `plans` writes them.
pub fn thrice(plan: Str) -> List<Text> { List.filled(3, Text(plan)) }

// An agent's flags in short, as in "Bo reserved 10:30–11:00. office 09:40 > office 10:50 => …".
pub fn flagged(agent: TestClient) -> List<Text> {
  agent.send(Server.flags.mine()).map(flag => "{flag.cause} {steps(flag.was)} => {steps(flag.now)}")
}

fn steps(dated: DatedPlan?) -> Text {
  dated.map(it => "{short(it.plan.collect)} > {short(it.plan.give)}") else "nothing"
}

pub fn is_nobody_flagged(staff: Team) -> Bool {
  [copy staff.ann, copy staff.bo, copy staff.cy].all(agent => flagged(agent).is_empty())
}

// The diary in short, as in "3 Mill Lane: Ann 10:00, key 09:40–11:55".
pub fn keys_out(staff: Team, date: time.Date = tuesday) -> List<Text> {
  staff.cy.send(Server.diary.day(date)).lanes.flat_map(lane => lane.visits.map(visit => {
    plan = visit.instructions
    "{lane.address}: {visit.agent} {time_text(plan.start)}, key {span_text(plan.collect.at, plan.give.at)}"
  }))
}

// The list in short, as in "give: Ann, 3 Mill Lane, Tue 2 Mar 10:00".
pub fn needing_attention(staff: Team) -> List<Text> {
  staff.manager.send(Server.attention.list()).map(entry => {
    what = match entry.concern {
      :viewing_to_give => "give"
      :duty_to_give => "give duty"
      :round_to_give => "give round"
      :too_late_to_give(is_key_duty) => if is_key_duty { "late duty" } else { "late" }
      :not_told(_) => "ring"
    }

    start = time_text(entry.start else panic("every new entry has a time"))
    "{what}: {entry.agent}, {entry.address}, {date_text(entry.date)} {start}"
  })
}

pub fn findings(client: TestClient, typed: SearchText) -> Findings {
  client.send(Server.finding.search(typed))
}

pub fn everything_told(staff: Team) -> List<Viewing> {
  List.filled_by(3, number => agent(staff, number).send(Server.viewings.mine())).flat_map(it => it)
}

// Walks one key through the day, from its hook and back.
pub fn follow_key(viewings: [Viewing]) {
  var holder = "office", promised_to = "office", since = 0
  for viewing in viewings.sorted_by(it => it.instructions.start) {
    Instructions { start, end, collect, give, .. } = viewing.instructions
    expect party(viewing, collect) == holder
    expect if holder == "office" {
      since <= collect.at
    } else {
      since == collect.at and promised_to == viewing.agent
    }

    expect collect.at <= start and end <= give.at
    (promised_to, since) = (party(viewing, give), give.at)
    holder = if promised_to == "office" { "office" } else { viewing.agent }
    expect promised_to == "office" or give.at - end <= 15
  }

  expect holder == "office"
}

fn party(viewing: Viewing, step: Step) -> Text {
  match step.party {
    :office => "office"
    :same_agent => viewing.agent
    :colleague(_, name) => name
  }
}

// `subjects` are the viewings that their own agent acted on.
pub fn check_flags(staff: Team, before: [Viewing], after: [Viewing], subjects: [Text]) {
  for number, name in names {
    (was, now) = (told(before, name), told(after, name))
    changed = Set.of(was.keys() + now.keys())
      .keys()
      .filter(id => was.get(id) != now.get(id) and not subjects.has(id))
    flagged = agent(staff, number).send(Server.flags.mine()).map(flag => flag.mark.viewing_id)
    expect flagged.sorted() == changed.sorted()
    acknowledge_all(agent(staff, number))
  }
}

fn told(viewings: [Viewing], name: Str) -> Map<Text, Instructions> {
  Map.of(viewings.filter(it => it.agent == name), it => (it.id, it.instructions))
}
