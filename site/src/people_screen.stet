// The managers' list of accounts, and the office's settings. For anyone else the query is refused,
// and they get the error page.
import avatar { Avatar }
import calls
import fields
import icons { Icon }
import text_search
import extra/data_table
import widgets/combobox
import widgets/menus
import widgets/toasts
import ../../share/cleaning { cleaned }
import ../../src/office
import ../../src/people { Person }
import ../../src/roles { Role }
import ./layout { Field }
import ./shell { ManagersOnly }
import ./tables { PagedTable }

data PersonRow { name: Text, email: Text, role: Text, to_come: Int, person: Person }

PersonRow is fields.Fields

view PeopleScreen() at "/people" in ManagersOnly {
  live everyone = await Server.people.list()
  live clock = await Server.office.clock()
  live zones = await Server.office.time_zones()
  live rows = @everyone.map(person => PersonRow {
    name: person.name,
    email: person.email,
    role: title(person.role),
    to_come: person.viewings_to_come,
    person,
  })

  live columns = [
    data_table.column("name", "Name", also_shows: ["email"]),
    data_table.column("role", "Role"),
    data_table.column("to_come", "Viewings to come"),
    data_table.actions_column("Changes"),
  ]
  live table = data_table.table(@rows, row => row.person.id, @columns, default_sort: "name")

  <title>"Team"</title>
  <hgroup>
    <h1>"Team"</h1>
    <p>
      "When someone leaves, disable their account, and give their viewings to colleagues from the diary."
    </p>
  </hgroup>
  <PagedTable table={@table} label="Team">
    view cell(row, field) { <PersonCell person={row.person} field={field}/> }
  </PagedTable>
  <div class="columns">
    <InviteForm/>
    <TimeZoneForm saved={@clock.time_zone} zones={@zones}/>
  </div>
}

table title(role: Role) -> Str {
  :agent   => "Agent"
  :manager => "Manager"
}

view PersonCell(person: Person, field: Str) {
  match field {
    "name" => <div class="me">
      <Avatar name={person.name}/>
      <div class="two-lines"><b>{person.name}</b><small class="muted">{person.email}</small></div>
    </div>
    "role" => <span>
      "{title(person.role)} "
      if person.is_invited { <span class="badge">"Invited"</span> }
      if person.is_disabled { <span class="badge danger">"Disabled"</span> }
    </span>
    "to_come" => "{person.viewings_to_come}"
    else => if person.may_change { <PersonMenu person={person}/> }
  }
}

view PersonMenu(person: Person) {
  <menus.Menu class="ghost icon" aria-label="Change {person.email}">
    view label() { <Icon name={icons.ellipsis}/> }
    for role in Role.all if role != person.role key role {
      <menus.MenuItem on.click={await Server.people.set_role(person.id, role)}>
        "Make {role.name}"
      </menus.MenuItem>
    }
    <menus.MenuItem on.click={await Server.people.set_disabled(person.id, not person.is_disabled)}>
      if person.is_disabled { "Enable" } else { "Disable" }
    </menus.MenuItem>
    if person.is_invited {
      <menus.MenuItem on.click={await Server.people.withdraw(person.id)}>
        "Withdraw invitation"
      </menus.MenuItem>
    }
  </menus.Menu>
}

view InviteForm() {
  <form
    class="card"
    on.submit={
      await Server.people.invite(form)
      form.reset()
      toasts.show("We've emailed them a link to choose a password.", kind: :success)
    }
  >
    <h2>"Invite someone"</h2>
    <div class="pair">
      <Field label="Their name" name="name" required autocomplete="off"/>
      <Field label="Their email" name="email" type="email" required autocomplete="off"/>
    </div>
    <label>
      "Their role"
      <select name="role">
        for role in Role.all key role { <option value={role}>{title(role)}</option> }
      </select>
    </label>
    <small class="muted">"A manager can demote or disable any other manager, including you."</small>
    <footer><button class="primary">"Invite"</button></footer>
  </form>
}

view TimeZoneForm(saved: Text, zones: [Text]) {
  var search = ""
  live decision = calls.deciding_on(saved)
  live wanted = cleaned(@search, :picking).replace("_", " ")
  live matches = zones.filter(name => text_search.contains(name.replace("_", " "), @wanted))
  live options = @matches[..min(@matches.size, 50)].map(name => zone_option(name))

  <form
    class="card"
    on.submit={
      await Server.office.set_time_zone(@decision.seen, form)
      toasts.show("The time zone is saved.", kind: :success)
    }
  >
    <h2>"The office's clock"</h2>
    <label>
      "Time zone"
      <combobox.SearchableSelect
        name="time_zone"
        options={@options}
        initial={zone_option(saved)}
        on.search={@search = value}
        required
      />
    </label>
    <small class="muted">"Every time in the diary is on this clock, wherever it's read."</small>
    <footer><button>"Save time zone"</button></footer>
  </form>
}

fn zone_option(name: Text) -> combobox.Option { combobox.Option { value: name, label: name } }
