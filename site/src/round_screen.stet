// Planning a round: its homes in order, and then its time.
import icons { Icon }
import router
import text_search
import time
import extra/sortable { Sortable }
import widgets/combobox
import widgets/toasts
import ../../share/booking {
  Drive, Length, RoundPlan, Stop, most_stops, shortest_drive, start_step,
}
import ../../share/cleaning { cleaned }
import ../../src/availability { Openings }
import ../../src/homes { ListedHome }
import ../../src/reserving
import ./shell { Shell }
import ./time_picker { RoundPicker, usual_lengths }
import ./viewing_forms { BuyerFields, TypedBuyer }
import ./wording { dotted }

const longest_drive = 60

data Choice { home: ListedHome, length: Length = 30 }

// The drives that the agent has chosen, by the ids of the homes that each is from and to.
type Drives = Map<(Text, Text), Drive>

// Until one is chosen, it's the shortest that keeps the next viewing on a five-minute mark.
fn drive_between(from: ListedHome, to: ListedHome, drives: Drives) -> Drive {
  shortest = shortest_drive(from.listing.travel, to.listing.travel)
  drives.get((from.id, to.id)) else min(shortest.ceil_div(start_step) * start_step, longest_drive)
}

view RoundScreen(edit day: time.Date? = none) at "/new-round" in Shell {
  live homes = await Server.homes.list()
  var choices: List<Choice> = []
  var drives = Drives()

  <title>"Plan a round"</title>
  <header>
    <hgroup>
      <h1>"Plan a round"</h1>
      <p>"Take one buyer round 2 to {most_stops} homes, with all the keys in the car."</p>
    </hgroup>
  </header>
  <div class="card stack">
    <h2>"The homes, in order"</h2>
    if not @choices.is_empty() {
      <Sortable
        items={@choices}
        id={choice => choice.home.id}
        name={choice => choice.home.listing.address}
        label="The homes, in order"
        by_handle_only={true}
        on.move={value.apply(edit @choices, choice => choice.home.id)}
      >
        view row(choice) {
          <ChoiceRow id={choice.home.id} choices={edit @choices} drives={edit @drives}/>
        }
      </Sortable>
    }
    if @choices.size < most_stops {
      <HomeFinder
        homes={@homes.filter(
          home => home.is_on_market and @choices.all(it => it.home.id != home.id)
        )}
        on.pick={@choices.push(Choice { home: value })}
      />
    }
  </div>
  if @choices.size < 2 {
    <p class="empty">"Add at least two homes to see the times that suit them all."</p>
  } else {
    <RoundTimes plan={plan_for(@choices, @drives)} day={edit @day}/>
  }
}

fn plan_for(choices: [Choice], drives: Drives) -> RoundPlan {
  RoundPlan {
    stops: choices.map(choice => Stop { home_id: choice.home.id, length: choice.length }),
    drives: List.filled_by(
      choices.size - 1,
      i => drive_between(choices[i].home, choices[i + 1].home, drives),
    ),
  }
}

view HomeFinder(homes: [ListedHome], on.pick: ListedHome) {
  var search = ""
  live wanted = cleaned(@search, :picking)
  live matches = homes
    .filter(
      home => text_search.contains(
        cleaned("{home.listing.address} {home.listing.area}", :picking),
        @wanted,
      )
    )
    .sorted_by(home => home.listing.address)

  <combobox.Combobox
    aria-label="Add a home"
    placeholder="Add a home…"
    text={@search}
    options={@matches}
    mode={:auto_highlight}
    no_options="No other home on the market matches that."
    on.input={@search = value}
    on.pick={
      @search = ""
      on.pick(value)
    }
  >
    view row(home) { {dotted([home.listing.address, home.listing.area])} }
  </combobox.Combobox>
}

view ChoiceRow(id: Text, edit choices: List<Choice>, edit drives: Drives) {
  i = @choices.find_where(choice => choice.home.id == id) else return
  (home, length) = (@choices[i].home, @choices[i].length)
  address = home.listing.address

  <div class="choice">
    <div class="two-lines">
      <b>{address}</b>
      <small class="muted">
        {dotted([home.listing.area, "{home.listing.travel} min from the office"])}
      </small>
    </div>
    <div class="minutes">
      if i > 0 {
        from = @choices[i - 1].home
        <label>
          "Drive here"
          <select
            aria-label="Drive to {address}"
            value={drive_between(from, home, @drives)}
            on.change={@drives[(from.id, id)] = value}
          >
            for minutes in start_step..=longest_drive by start_step {
              <option value={minutes}>"{minutes} min"</option>
            }
          </select>
        </label>
      }
      <label>
        "Length"
        <select
          aria-label="Length at {address}"
          value={length}
          on.change={@choices[i].length = value}
        >
          for minutes in usual_lengths key minutes {
            <option value={minutes}>"{minutes} min"</option>
          }
        </select>
      </label>
    </div>
    <button
      class="ghost icon"
      aria-label="Remove {address}"
      on.click={@choices.retain(choice => choice.home.id != id)}
    >
      <Icon name={icons.x}/>
    </button>
  </div>
}

view RoundTimes(plan: RoundPlan, edit day: time.Date?) {
  live latest = Server.availability.for_new_round(plan, @day)
  var shown: (RoundPlan, Openings)? = none
  var start: Int? = none

  // These outlast the dialog, so that an agent can try another time for the same buyer.
  var typed = TypedBuyer {}

  // The times stay on the screen while the next are fetched, so the day's buttons keep the focus.
  // What's reserved is the plan that they were for.
  task keep_showing {
    restart on @latest

    if @latest is some(found) { @shown = (plan, found) }
  }

  (shown_plan, found) = @shown else return

  <h2>"Choose a time to reserve"</h2>
  <RoundPicker found={found} start={edit @start} on.day={@day = value}>
    view confirm(minute, is_free) {
      <form
        on.submit={
          _ = await Server.reserving.reserve_round(shown_plan, found.date, minute, form)
          toasts.show("The round and its keys are reserved.", kind: :success)
          router.push("/")
        }
      >
        if is_free { <BuyerFields typed={edit @typed}/> }
        <footer>
          <button type="button" on.click={@start = none}>"Close"</button>
          if is_free { <button class="primary">"Reserve round and keys"</button> }
        </footer>
      </form>
    }
  </RoundPicker>
}
