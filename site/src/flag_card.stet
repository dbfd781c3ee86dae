// A change to the user's instructions, which stays until they acknowledge it.
import calls
import icons { Icon }
import time
import ../../share/clock { Minute, date_text, span_text, time_text }
import ../../share/instructions { Step }
import ../../src/flags { DatedPlan, ShownFlag }
import ../../src/losses { Loss, LostKind }
import ./key_steps { PhoneLink, collect_text, give_text, visit_text }
import ./wording { in_a_list }

pub view FlagCard(flag: ShownFlag) {
  live decision = calls.deciding_on(flag.mark)
  live title = title_of(flag)

  <article class="flag">
    <Icon name={icons.flag}/>
    <div>
      <h3>{@title}</h3>
      <p class="muted">{flag.cause}</p>
      if flag.now is some(now) { <Differences was={flag.was} now={now}/> }
      for i, loss in flag.lost key i {
        for line in loss_lines(loss, flag.date) { <p class="news">{line}</p> }
      }
    </div>
    <button
      aria-label="Acknowledge {@title}"
      on.click={await Server.flags.acknowledge(@decision.seen)}
    >
      <Icon name={icons.check}/>
      "Acknowledge"
    </button>
  </article>
}

fn title_of(flag: ShownFlag) -> Text {
  day = "{flag.address}, {date_text(flag.date)}"
  if times_text(flag.start, flag.end) is some(times) { "{day}, {times}" } else { day }
}

// What has gone, and then whether the agent is needed. `titled` is the day in the flag's title.
fn loss_lines(loss: Loss, titled: time.Date) -> List<Text> {
  day = if loss.date == titled { "" } else { " on {date_text(loss.date)}" }
  (gone, when) = if times_text(loss.start, loss.end) is some(times) {
    (what_has_gone(loss.kind, times, day), "for {times}{day}")
  } else {
    (
      "A viewing or key duty of yours{day} has gone, but its time wasn't saved.",
      Text("there that day"),
    )
  }

  if loss.still_needed.is_empty() { return [gone, "You're no longer needed {when}."] }
  spans = loss.still_needed.map(span => span_text(span.start, span.end))
  [gone, "You're still needed there for {in_a_list(spans)}{day}."]
}

fn what_has_gone(kind: LostKind, times: Str, day: Str) -> Text {
  match kind {
    :viewing => "Your {times} viewing{day} has gone."
    :key_duty => "Your {times} key duty{day} has gone."
    :viewing_then_duty => "Your {times} viewing{day} became a key duty, which has gone."
    :unknown => "Your {times} viewing or key duty{day} has gone."
  }
}

// An older flag may have no end, or no start either.
fn times_text(start: Minute?, end: Minute?) -> Text? {
  from = try start
  if end is some(until) { span_text(from, until) } else { time_text(from) }
}

view Differences(was: DatedPlan?, now: DatedPlan) {
  plan = now.plan

  if was is some(known) {
    if known == now {
      <p class="news">"Your handover changed, and is now back as it was."</p>
    }
    if known.plan.round is not none and plan.round is none {
      <p class="news">"It's no longer on a round."</p>
    }
    <StepChange was={known.plan.collect} now={plan.collect} words={collect_text}/>
    if visit_line(known) != visit_line(now) {
      <p><del>{visit_line(known)}</del></p>
      <p class="news">{visit_line(now)}</p>
    }
    <StepChange was={known.plan.give} now={plan.give} words={give_text}/>
  } else {
    <p class="news">
      if plan.round is none {
        "This is now yours."
      } else {
        "This is now yours, as part of a round."
      }
    </p>
    <p class="news">"{time_text(plan.collect.at)} {collect_text(plan.collect)}"</p>
    <p class="news">{visit_line(now)}</p>
    <p class="news">"{time_text(plan.give.at)} {give_text(plan.give)}"</p>
  }
}

// This compares the steps and not their words, which can be the same for two colleagues.
view StepChange(was: Step, now: Step, words: fn(Step) -> Text) {
  if was == now { return }

  is_namesake = was.party != now.party and words(was) == words(now)

  <p><del>"{time_text(was.at)} {words(was)}"</del></p>
  <p class="news">
    "{time_text(now.at)} {words(now)}"
    if is_namesake {
      " (someone else of that name)" <PhoneLink phone={now.phone}/>
    }
  </p>
}

fn visit_line(dated: DatedPlan) -> Text {
  plan = dated.plan
  "{date_text(dated.date)}, {span_text(plan.start, plan.end)} {visit_text(plan)}"
}
