// An agent's instructions: get the key, show the home, and pass the key on.
import icons { Icon }
import ../../share/booking { Buyer }
import ../../share/clock { span_text, time_text }
import ../../share/instructions { Absences, Instructions, Party, Round, Step }
import ../../src/availability { ShownStop }

pub fn collect_text(step: Step) -> Text {
  match step.party {
    :office => "Collect the key from the office"
    :colleague(_, name) => "Get the key from {name} at the door"
    :same_agent => "Keep the key from the viewing before"
  }
}

pub fn visit_text(plan: Instructions, buyer: Buyer? = none) -> Text {
  if plan.is_key_duty and plan.round is not none { return "Keep the key, and skip this home" }
  if plan.is_key_duty { return "No visit, just mind the key" }
  "Show {buyer?.name else "the buyer"} round"
}

pub fn give_text(step: Step) -> Text {
  match step.party {
    :office => "Return the key to the office"
    :colleague(_, name) => "Hand the key to {name} at the door"
    :same_agent => "Keep the key for the next viewing"
  }
}

pub view KeySteps(plan: Instructions, buyer: Buyer? = none, absences: Absences = Absences {}) {
  wait: Int = plan.give.at - plan.end

  <ol class="steps">
    <li>
      <PartyIcon party={plan.collect.party}/>
      <p>
        <time>{time_text(plan.collect.at)}</time> " "
        {collect_text(plan.collect)} <PhoneLink phone={plan.collect.phone}/>
        if absences.giver { <AbsenceNote party={plan.collect.party}/> }
      </p>
    </li>
    <li>
      <span class="step-icon visit">
        <Icon name={if plan.is_key_duty { icons.hourglass } else { icons.house }}/>
      </span>
      <p>
        <time>{span_text(plan.start, plan.end)}</time>
        " {visit_text(plan, buyer)}"
        if buyer?.contact is some(contact) and not contact.is_blank() {
          <small>" {contact}"</small>
        }
      </p>
    </li>
    <li>
      <PartyIcon party={plan.give.party}/>
      <p>
        <time>{time_text(plan.give.at)}</time>
        " {give_text(plan.give)}"
        if plan.give.party is not :office and wait > 0 { ", after a {wait}-minute wait" }
        <PhoneLink phone={plan.give.phone}/>
        if absences.taker { <AbsenceNote party={plan.give.party}/> }
      </p>
    </li>
  </ol>
}

// `notes` draws whatever else there is to say about the stop at that position.
pub view Itinerary(round: Round, stops: [ShownStop], notes: view(Size)) {
  keys = stops.size.with_noun("key", "keys")

  <ol class="steps itinerary">
    <li>
      <PartyIcon party={:office}/>
      <p><time>{time_text(round.leaves)}</time> " Collect {keys} from the office"</p>
    </li>
    for i, stop in stops key i {
      <li>
        <span class="step-icon" class.visit={not stop.is_key_duty}>
          <Icon name={if stop.is_key_duty { icons.key_round } else { icons.house }}/>
        </span>
        <div class="stop">
          <p>
            <time>{span_text(stop.start, stop.end)}</time>
            if stop.is_key_duty { " Keep the key, and skip " } else { " Show " }
            if stop.id is some(id) {
              <a href="/viewings/{id}">{stop.address}</a>
            } else {
              {stop.address}
            }
            if not stop.is_key_duty
                and stops[i + 1..].first_where(it => not it.is_key_duty) is some(next) {
              <small>" Then {next.start - stop.end} minutes to get to {next.address}"</small>
            }
          </p>
          notes(i)
        </div>
      </li>
    }
    <li>
      <PartyIcon party={:office}/>
      <p><time>{time_text(round.back)}</time> " Return {keys} to the office"</p>
    </li>
  </ol>
}

pub view PhoneLink(phone: Str) {
  if not phone.is_blank() {
    <a href="tel:{phone.replace(" ", "")}">" {phone}"</a>
  }
}

view AbsenceNote(party: Party) {
  if party is :colleague(_, name) {
    <strong class="absence danger">" {name}'s account is disabled, so they may not come."</strong>
  }
}

view PartyIcon(party: Party) {
  <span class="step-icon" class.door={party is not :office}>
    match party {
      :office => <Icon name={icons.store}/>
      :colleague(_, _) => <Icon name={icons.handshake}/>
      :same_agent => <Icon name={icons.key_round}/>
    }
  </span>
}
