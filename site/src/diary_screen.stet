// The whole office's day, as a drawing and as a list.
import fields
import time
import extra/data_table
import ../../share/clock { span_text, time_text }
import ../../share/instructions { Step }
import ../../src/diary { Lane, Visit }
import ./day_picker { DayPicker }
import ./find_box { FindBox }
import ./shell { Shell }
import ./tables { PagedTable }
import ./timeline { Timeline, TimelineLegend }
import ./wording { day_heading }

view DiaryScreen(edit day: time.Date? = none) at "/diary" in Shell {
  live diary = await Server.diary.day(@day)
  live is_today = @diary.date == @diary.now.date
  live keys_out = @diary.lanes.count(lane => lane.holder is not none)

  <title>"Diary"</title>
  <FindBox today={@diary.now.date}/>
  <header>
    <hgroup>
      <h1>{day_heading(@diary.date, @diary.now.date)}</h1>
      <p>
        {@diary.week[@diary.date.weekday() - 1].with_noun("viewing", "viewings")}
        if @is_today {
          " · {@keys_out.with_noun("key", "keys")} out at {time_text(@diary.now.minute)}"
        }
      </p>
    </hgroup>
    if not @is_today { <button on.click={@day = none}>"Back to today"</button> }
  </header>
  <DayPicker
    date={@diary.date}
    today={@diary.now.date}
    notes={@diary.week.map(count => if count == 0 {
      Text("")
    } else {
      count.with_noun("visit", "visits")
    })}
    on.pick={@day = value}
  />
  if @diary.lanes.is_empty() {
    <p class="empty">"No homes are on the market yet."</p>
    return
  }

  <div class="stack group">
    <Timeline lanes={@diary.lanes} now={if @is_today { some(@diary.now.minute) } else { none }}>
      view label(lane) {
        <div class="two-lines">
          <a class="quiet" href="/homes/{lane.home_id}?day={@diary.date}">{lane.address}</a>
          if lane.holder is some(name) {
            <small class="key-note">"Key with {name}"</small>
          } else {
            <small class="muted">
              if @is_today { "Key at the office" } else { "{lane.travel} min away" }
            </small>
          }
        </div>
      }
    </Timeline>
    <TimelineLegend/>
  </div>
  <Movements lanes={@diary.lanes}/>
}

data Movement {
  id: Text,
  time: Text,
  home: Text,
  agent: Text,
  is_agent_absent: Bool,
  collect: Text,
  give: Text,
}

Movement is fields.Fields

fn Movement.new(lane: Lane, visit: Visit) -> Movement {
  plan = visit.instructions
  Movement {
    id: visit.id,
    time: span_text(plan.start, plan.end),
    home: lane.address,
    agent: if plan.is_key_duty {
      "{visit.agent} (key duty)"
    } else if plan.round is not none {
      "{visit.agent} (round)"
    } else {
      visit.agent
    },
    is_agent_absent: visit.is_agent_absent,
    collect: in_short(plan.collect),
    give: in_short(plan.give),
  }
}

fn in_short(step: Step) -> Text {
  match step.party {
    :office => "Office, {time_text(step.at)}"
    :colleague(_, name) => "{name}, {time_text(step.at)}"
    :same_agent => "Keeps it"
  }
}

view Movements(lanes: [Lane]) {
  live rows = lanes.flat_map(lane => lane.visits.map(visit => Movement(lane, visit)))
  live columns = [
    data_table.column("time", "Time"),
    data_table.column("home", "Home"),
    data_table.column("agent", "Agent"),
    data_table.column("collect", "Key from", sortable: false),
    data_table.column("give", "Key to", sortable: false),
  ]
  live table = data_table.table(@rows, row => row.id, @columns, default_sort: "time")

  <h2>"Where the keys go"</h2>
  <PagedTable
    table={@table}
    label="Where the keys go"
    empty="No viewings are reserved for this day. Choose a home above to reserve one."
  >
    view cell(row, field) {
      if field == "time" {
        <a class="row-link" href="/viewings/{row.id}">{row.time}</a>
      } else if field == "agent" and row.is_agent_absent {
        <span>"{row.agent} " <span class="badge danger">"Account disabled"</span></span>
      } else {
        "{@table.cell_text(row, field)}"
      }
    }
  </PagedTable>
}
