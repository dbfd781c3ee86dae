// The diary's "Find a viewing" box, and what it finds.
import fields
import time
import extra/data_table { Query }
import ../../share/clock { date_text, span_text }
import ../../share/search_text { SearchText, longest_search, most_listed }
import ../../src/account
import ../../src/finding { Findings, Found }
import ./tables { PagedTable }

// What's typed may be a buyer's details, so it's kept out of the address and off the device.
pub view FindBox(today: time.Date) {
  var typed = ""

  <div class="stack finder" role="search">
    <label>
      "Find a viewing"
      <input
        type="search"
        placeholder="Home, agent, buyer or contact details"
        autocomplete="off"
        spellcheck="false"
        data-never-store=""
        value={edit @typed}
      />
    </label>
    if SearchText.of(@typed) is some(text) {
      <Results typed={text} today={today}/>
    } else if @typed.char_count() > longest_search {
      <p role="status">"Type no more than {longest_search} characters."</p>
    } else if not @typed.is_empty() {
      <p role="status">"Type at least two characters."</p>
    }
  </div>
}

data FoundRow { date: Text, time: Text, home: Text, agent: Text, buyer: Text, found: Found }

FoundRow is fields.Fields

fn FoundRow.new(found: Found, today: time.Date) -> FoundRow {
  day = date_text(found.date)
  FoundRow {
    date: if found.date.year == today.year { day } else { "{day} {found.date.year}" },
    time: span_text(found.start, found.end),
    home: found.address,
    agent: found.agent,
    buyer: found.buyer else "Private",
    found,
  }
}

// An earlier search's rows aren't kept while this one's are on their way, since one of them may
// have been cancelled since.
view Results(typed: SearchText, today: time.Date) {
  live me = Server.account.me()
  live findings = Server.finding.search(typed)
  live rows = @findings.map(it => it.listed.map(found => FoundRow(found, today)))
  live columns = [
    data_table.column("date", "Date", sortable: false),
    data_table.column("time", "Time", sortable: false),
    data_table.column("home", "Home", sortable: false, cell_class: "wrap"),
    data_table.column("agent", "Agent", sortable: false, cell_class: "wrap"),
    data_table.column("buyer", "Buyer", sortable: false, cell_class: "wrap"),
  ]
  live table =
    data_table.table(@rows, row => row.found.id, @columns, Query { page_size: most_listed })

  if @findings.failure is some(error) {
    <p class="alert danger" role="alert">{error.message}</p>
    return
  }

  <div class="two-lines">
    <span role="status">{@findings.map(summary) else "Searching…"}</span>
    if @me?.is_manager == false {
      <small class="muted">
        "Only your own buyers are searched. A manager can search them all."
      </small>
    }
  </div>
  if @findings?.total == 0 { return }

  <PagedTable table={@table} label="Viewings found" has_fixed_size={true}>
    view cell(row, field) {
      match field {
        "date" => <a class="row-link" href="/viewings/{row.found.id}">{row.date}</a>
        "home" => <span>
          {row.home}
          if row.found.is_on_round { " " <span class="badge">"On a round"</span> }
        </span>
        "buyer" if row.found.buyer is none => <span class="muted">{row.buyer}</span>
        else => "{@table.cell_text(row, field)}"
      }
    }
  </PagedTable>
}

fn summary(findings: Findings) -> Text {
  if findings.total == 0 { return "No viewing was found." }
  count = "{findings.total.with_noun("viewing", "viewings")} found"
  if findings.listed.size == findings.total { return "{count}." }
  "{count}. These are the first {findings.listed.size}."
}
