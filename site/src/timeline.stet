// A drawing of each key's day. A brass line runs for as long as the key is out of the office.
import icons { Icon }
import ../../share/clock { span_text, time_text }
import ../../src/diary { Lane, Visit }

// The whole hours that the drawing covers, in minutes.
data Scale { start: Int, end: Int }

fn Scale.new(lanes: [Lane]) -> Scale {
  var scale = Scale { start: 9 * 60, end: 17 * 60 }
  for lane in lanes {
    if lane.hours is some(hours) { scale.include(hours.start, hours.end) }
    for visit in lane.visits {
      scale.include(visit.instructions.collect.at, visit.instructions.give.at)
    }
  }

  scale
}

fn Scale.include(edit self, start: Int, end: Int) {
  @start = min(@start, start / 60 * 60)
  @end = max(@end, end.ceil_div(60) * 60)
}

// Both of these are percentages.
fn Scale.width(self, start: Int, end: Int) -> F64 { F64(end - start) * 100.0 / F64(@end - @start) }
fn Scale.left(self, minute: Int) -> F64 { @width(@start, minute) }

// `now` is the minute to mark, if the day is today. `label` draws the head of each lane.
pub view Timeline(lanes: [Lane], now: Int?, label: view(Lane)) {
  live scale = Scale(lanes)

  <div class="timeline" style.--hours="{(@scale.end - @scale.start) / 60}">
    <div class="lane">
      <div class="head"></div>
      <div class="axis" aria-hidden="true">
        for hour in @scale.start..@scale.end by 60 { <span>{time_text(hour)}</span> }
      </div>
    </div>
    for lane in lanes {
      <div class="lane">
        <div class="head">label(lane)</div>
        <Track lane={lane} scale={@scale} now={now}/>
      </div>
    }
  </div>
}

view Track(lane: Lane, scale: Scale, now: Int?) {
  <div class="track">
    if lane.hours is some(hours) {
      <div
        class="open"
        style.left="{scale.left(hours.start)}%"
        style.width="{scale.width(hours.start, hours.end)}%"
      ></div>
    }
    for visit in lane.visits { <VisitMarks visit={visit} scale={scale}/> }
    if now is some(minute) and scale.start <= minute <= scale.end {
      <div class="now" style.left="{scale.left(minute)}%"></div>
    }
  </div>
}

view VisitMarks(visit: Visit, scale: Scale) {
  plan = visit.instructions
  what = if plan.is_key_duty { "key duty" } else { "viewing" }
  unseen = if visit.is_flagged { ", with a change to acknowledge" } else { "" }
  absent = if visit.is_agent_absent { " (account disabled)" } else { "" }
  description = "{visit.agent}'s {span_text(plan.start, plan.end)} {what}{absent}{unseen}"

  <div
    class="key-out"
    style.left="{scale.left(plan.collect.at)}%"
    style.width="{scale.width(plan.collect.at, plan.give.at)}%"
  ></div>
  <a
    class="visit"
    class.mine={visit.is_mine}
    class.duty={plan.is_key_duty}
    class.absent={visit.is_agent_absent}
    href="/viewings/{visit.id}"
    aria-label={description}
    data-tip={description}
    style.left="{scale.left(plan.start)}%"
    style.width="{scale.width(plan.start, plan.end)}%"
  >
    {initials(visit.agent)}
    if visit.is_flagged { <i class="unseen"></i> }
  </a>
  if plan.collect.party is :colleague(_, _) {
    <span class="handover" style.left="{scale.left(plan.collect.at)}%">
      <Icon name={icons.key_round}/>
    </span>
  }
}

fn initials(name: Str) -> Text {
  var letters = ""
  for word in name.split(' ') {
    for letter in word.chars {
      if letters.char_count() < 2 { letters.push_char(letter) }
      break
    }
  }

  letters
}

pub view TimelineLegend() {
  <ul class="legend">
    <li><span class="visit mine"></span>"Yours"</li>
    <li><span class="visit"></span>"A colleague's"</li>
    <li><span class="visit duty"></span>"Key duty"</li>
    <li><span class="visit absent"></span>"Account disabled"</li>
    <li><span class="key-out"></span>"Key out of the office"</li>
    <li><span class="handover"><Icon name={icons.key_round}/></span>"Doorstep handover"</li>
    <li><i class="unseen"></i>"Change not seen yet"</li>
  </ul>
}
