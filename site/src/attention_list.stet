// The managers' list of who won't come, and who may come for nothing.
import fields
import extra/data_table
import ../../share/clock { date_text, time_text }
import ../../src/attention { Concern, Entry }
import ./key_steps { PhoneLink }
import ./tables { PagedTable }

data EntryRow { agent: Text, home: Text, when: Text, entry: Entry }

EntryRow is fields.Fields

fn EntryRow.new(entry: Entry) -> EntryRow {
  day = date_text(entry.date)
  EntryRow {
    agent: entry.agent,
    home: entry.address,
    when: if entry.start is some(start) { "{day}, {time_text(start)}" } else { day },
    entry,
  }
}

pub view NeedsAttention() {
  live entries = Server.attention.list()
  live rows = (@entries else []).map(entry => EntryRow(entry))
  live columns = [
    data_table.column("agent", "Agent", sortable: false),
    data_table.column("home", "Home", sortable: false),
    data_table.column("when", "When", sortable: false),
    data_table.column("entry", "What to do", has_data: false),
  ]
  live table =
    data_table.table(@rows, row => "{row.entry.agent_id} {row.entry.viewing_id}", @columns)

  if @rows.is_empty() { return }

  <div class="stack group attention">
    <h2>"Needs attention"</h2>
    <PagedTable table={@table} label="Needs attention">
      view cell(row, field) {
        if field == "entry" {
          <Remedy entry={row.entry}/>
        } else {
          "{@table.cell_text(row, field)}"
        }
      }
    </PagedTable>
  </div>
}

view Remedy(entry: Entry) {
  <div class="two-lines">
    if entry.concern is :not_told(phone) {
      <span>{advice(entry.concern)} <PhoneLink phone={phone}/></span>
      <small class="muted">" They haven't acknowledged that they're no longer needed."</small>
    } else {
      <a href="/viewings/{entry.viewing_id}">{advice(entry.concern)}</a>
      <small class="muted">" Their account is disabled."</small>
    }
  </div>
}

table advice(concern: Concern) -> Str {
  :viewing_to_give         => "Give this viewing away"
  :duty_to_give            => "Give this key duty away"
  :round_to_give           => "Give this round away"
  :too_late_to_give(false) => "It's too late to give this viewing away"
  :too_late_to_give(true)  => "It's too late to give this key duty away"
  :not_told(_)             => "Ring them"
}
