// A change to the user's instructions, which stays until they acknowledge it.
import calls
import icons { Icon }
import ../../share/clock { date_text, span_text, time_text }
import ../../share/instructions { Instructions }
import ../../src/flags { ShownFlag }
import ./key_steps { collect_text, give_text }

pub view FlagCard(flag: ShownFlag) {
  live decision = calls.deciding_on(flag.mark)
  live span = if (flag.now else flag.was) is some(plan) {
    ", {span_text(plan.start, plan.end)}"
  } else {
    ""
  }

  live title = "{flag.address}, {date_text(flag.date)}{@span}"

  <article class="flag">
    <Icon name={icons.flag}/>
    <div>
      <h3>{@title}</h3>
      <p class="muted">{flag.cause}</p>
      if flag.now is some(plan) {
        <Differences was={flag.was} plan={plan}/>
      } else if flag.was?.is_key_duty == true {
        <p class="news">"You're no longer needed for the key."</p>
      } else {
        <p class="news">"This viewing is no longer yours."</p>
      }
    </div>
    <button
      aria-label="Acknowledge {@title}"
      on.click={await Server.flags.acknowledge(@decision.seen)}
    >
      <Icon name={icons.check}/>
      "Acknowledge"
    </button>
  </article>
}

view Differences(was: Instructions?, plan: Instructions) {
  (before, after) = (if was is some(known) { lines(known) } else { List<Text>() }, lines(plan))

  if was is none { <p class="news">"This is now yours."</p> }
  if before == after {
    <p class="news">"Your handover changed, and is now back as it was."</p>
  }
  for i, line in after key i {
    if before.get(i) == line { continue }
    if before.get(i) is some(old_line) { <p><del>{old_line}</del></p> }
    <p class="news">{line}</p>
  }
}

fn lines(plan: Instructions) -> List<Text> {
  [
    "{time_text(plan.collect.at)} {collect_text(plan.collect)}",
    "{time_text(plan.give.at)} {give_text(plan.give)}",
  ]
}
