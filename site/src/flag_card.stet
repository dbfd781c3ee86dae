// A change to the user's instructions, which stays until they acknowledge it.
import calls
import icons { Icon }
import time
import ../../share/clock { date_text, span_text, time_text }
import ../../share/instructions { Step }
import ../../src/flags { DatedPlan, ShownFlag }
import ../../src/losses { Loss, LostKind }
import ./key_steps { PhoneLink, collect_text, give_text, visit_text }
import ./wording { in_a_list }

pub view FlagCard(flag: ShownFlag) {
  live decision = calls.deciding_on(flag.mark)
  live span = if flag.now?.plan is some(plan) {
    ", {span_text(plan.start, plan.end)}"
  } else if flag.lost.first() is some(loss) and times_of(loss) is some(times) {
    ", {times}"
  } else {
    ""
  }

  live title = "{flag.address}, {date_text(flag.date)}{@span}"

  <article class="flag">
    <Icon name={icons.flag}/>
    <div>
      <h3>{@title}</h3>
      <p class="muted">{flag.cause}</p>
      if flag.now is some(now) { <Differences was={flag.was} now={now}/> }
      for i, loss in flag.lost key i {
        for line in loss_lines(loss, flag.date) { <p class="news">{line}</p> }
      }
    </div>
    <button
      aria-label="Acknowledge {@title}"
      on.click={await Server.flags.acknowledge(@decision.seen)}
    >
      <Icon name={icons.check}/>
      "Acknowledge"
    </button>
  </article>
}

// What has gone, and then whether the agent is needed. `titled` is the day in the flag's title.
fn loss_lines(loss: Loss, titled: time.Date) -> List<Text> {
  day = if loss.date == titled { "" } else { " on {date_text(loss.date)}" }
  (gone, when) = if times_of(loss) is some(times) {
    ("Your {times} {noun(loss.kind)}{day} has gone.", "for {times}{day}")
  } else {
    (
      "A {noun(loss.kind)} of yours{day} has gone, but its time wasn't saved.",
      Text("there that day"),
    )
  }

  if loss.still_needed.is_empty() { return [gone, "You're no longer needed {when}."] }
  spans = loss.still_needed.map(span => span_text(span.start, span.end))
  [gone, "You're still needed there for {in_a_list(spans)}{day}."]
}

fn times_of(loss: Loss) -> Text? {
  start = try loss.start
  if loss.end is some(end) { span_text(start, end) } else { time_text(start) }
}

table noun(kind: LostKind) -> Str {
  :viewing           => "viewing"
  :key_duty          => "key duty"
  :viewing_then_duty => "viewing became a key duty, which"
  :unknown           => "viewing or key duty"
}

view Differences(was: DatedPlan?, now: DatedPlan) {
  plan = now.plan

  if was is some(known) {
    if known == now {
      <p class="news">"Your handover changed, and is now back as it was."</p>
    }
    if known.plan.round is not none and plan.round is none {
      <p class="news">"It's no longer on a round."</p>
    }
    <StepChange was={known.plan.collect} now={plan.collect} words={collect_text}/>
    if visit_line(known) != visit_line(now) {
      <p><del>{visit_line(known)}</del></p>
      <p class="news">{visit_line(now)}</p>
    }
    <StepChange was={known.plan.give} now={plan.give} words={give_text}/>
  } else {
    <p class="news">
      if plan.round is none {
        "This is now yours."
      } else {
        "This is now yours, as part of a round."
      }
    </p>
    <p class="news">"{time_text(plan.collect.at)} {collect_text(plan.collect)}"</p>
    <p class="news">{visit_line(now)}</p>
    <p class="news">"{time_text(plan.give.at)} {give_text(plan.give)}"</p>
  }
}

// This compares the steps and not their words, which can be the same for two colleagues.
view StepChange(was: Step, now: Step, words: fn(Step) -> Text) {
  if was == now { return }

  is_namesake = was.party != now.party and words(was) == words(now)

  <p><del>"{time_text(was.at)} {words(was)}"</del></p>
  <p class="news">
    "{time_text(now.at)} {words(now)}"
    if is_namesake {
      " (someone else of that name)" <PhoneLink phone={now.phone}/>
    }
  </p>
}

fn visit_line(dated: DatedPlan) -> Text {
  plan = dated.plan
  "{date_text(dated.date)}, {span_text(plan.start, plan.end)} {visit_text(plan)}"
}
