// The first screen: what needs a manager's attention, what has changed, and then the user's own
// viewings from today on.
import icons { Icon }
import ../../share/instructions { Round }
import ../../src/account
import ../../src/availability { ShownStop }
import ../../src/flags
import ../../src/office
import ../../src/viewings { Stage, Viewing }
import ./attention_list { NeedsAttention }
import ./flag_card { FlagCard }
import ./key_steps { Itinerary, KeySteps }
import ./shell { Shell }
import ./wording { day_heading, dotted }

view AgendaScreen() at "/" in Shell {
  live me = await Server.account.me()
  live flags = await Server.flags.mine()
  live viewings = await Server.viewings.mine()
  live clock = await Server.office.clock()
  live to_show =
    @viewings.count(it => it.stage is :to_come | :under_way and not it.instructions.is_key_duty)

  <title>"My viewings"</title>
  <header>
    <hgroup>
      <h1>"My viewings"</h1>
      <p>"{@to_show.with_noun("viewing", "viewings")} to come"</p>
    </hgroup>
    <div class="row">
      <a class="button" href="/new-round"><Icon name={icons.route}/>"Plan a round"</a>
      <a class="button primary" href="/homes"><Icon name={icons.plus}/>"Reserve a viewing"</a>
    </div>
  </header>
  if @me.is_manager { <NeedsAttention/> }
  if not @flags.is_empty() {
    <div class="stack group">
      <h2>"{@flags.size.with_noun("change", "changes")} to acknowledge"</h2>
      for flag in @flags key flag.mark.viewing_id { <FlagCard flag={flag}/> }
    </div>
  }
  if @viewings.is_empty() {
    <p class="empty">
      "Nothing in your diary yet. Reserve a viewing, and you'll see here where to get the key and whom to give it to."
    </p>
  }
  for date in Set.of(@viewings.map(it => it.date)) key date {
    <div class="stack group">
      <h2>{day_heading(date, @clock.now.date)}</h2>
      for viewing in @viewings if viewing.date == date {
        if viewing.instructions.round is some(round) {
          on_round = @viewings.filter(it => it.instructions.round?.id == round.id)
          if on_round.first()?.id == viewing.id { <RoundCard round={round} viewings={on_round}/> }
        } else {
          <ViewingCard viewing={viewing}/>
        }
      }
    </div>
  }
}

view ViewingCard(viewing: Viewing) {
  <article
    class="card stack viewing"
    class.flagged={viewing.is_flagged}
    class.over={viewing.stage is :over}
  >
    <div class="row">
      <h3><a href="/viewings/{viewing.id}">{viewing.address}</a></h3>
      <span class="muted">{viewing.area}</span>
      <span class="row end">
        <Badges viewing={viewing}/>
        <span class="go">"Details" <Icon name={icons.chevron_right}/></span>
      </span>
    </div>
    <KeySteps plan={viewing.instructions} buyer={viewing.buyer} absences={viewing.absences}/>
    <TravelWarning viewing={viewing}/>
  </article>
}

pub view RoundCard(round: Round, viewings: [Viewing]) {
  first = viewings.first() else return
  buyer = viewings.first_where(it => it.buyer is not none)?.buyer
  whose = if first.is_mine { "Your" } else { "{first.agent}'s" }

  <article
    class="card stack viewing"
    class.flagged={viewings.any(it => it.is_flagged)}
    class.over={first.stage is :over}
  >
    <div class="row">
      <h3>"{whose} round of {viewings.size.with_noun("home", "homes")}"</h3>
      if buyer is some(details) {
        <span class="muted">{dotted([details.name, details.contact])}</span>
      }
      <span class="row end badges">
        if first.absences.agent { <span class="badge danger">"Account disabled"</span> }
        <StageBadge stage={first.stage}/>
      </span>
    </div>
    <Itinerary round={round} stops={viewings.map(stop_for)}>
      view notes(i) {
        viewing = viewings.get(i) else return
        if viewing.is_flagged { <FlagBadge viewing={viewing}/> }
        <TravelWarning viewing={viewing}/>
      }
    </Itinerary>
  </article>
}

fn stop_for(viewing: Viewing) -> ShownStop {
  plan = viewing.instructions
  ShownStop {
    id: viewing.id,
    address: viewing.address,
    start: plan.start,
    end: plan.end,
    is_key_duty: plan.is_key_duty,
    old_travel: viewing.old_travel,
  }
}

pub view TravelWarning(viewing: Viewing) {
  travel = viewing.old_travel else return

  <p class="alert warning">
    "These times allow {travel.planned.with_noun("minute", "minutes")} for travel, but the home is now {travel.actual.with_noun("minute", "minutes")} from the office. It was too late to replan this day."
  </p>
}

pub view Badges(viewing: Viewing) {
  <span class="row end badges">
    if viewing.instructions.is_key_duty { <span class="badge">"Key duty"</span> }
    if viewing.absences.agent { <span class="badge danger">"Account disabled"</span> }
    if viewing.is_flagged { <FlagBadge viewing={viewing}/> }
    <StageBadge stage={viewing.stage}/>
  </span>
}

view FlagBadge(viewing: Viewing) {
  <span class="badge warning">
    if viewing.is_mine { "Changed" } else { "Change not seen yet" }
  </span>
}

view StageBadge(stage: Stage) {
  match stage {
    :to_come => {}
    :under_way | :started => <span class="badge success">"Under way"</span>
    :over => <span class="badge">"Finished"</span>
  }
}
