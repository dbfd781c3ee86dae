// One home, where agents reserve its viewings.
import icons { Icon }
import router
import time
import widgets/toasts
import ../../share/booking { Appointment, Length }
import ../../share/listing { Listing }
import ../../src/account
import ../../src/availability
import ../../src/homes { ListedHome }
import ../../src/reserving
import ./shell { Shell }
import ./time_picker { TimePicker }
import ./viewing_forms { BuyerFields, TypedBuyer }
import ./wording { dotted, gap_rule, pounds, week_lines }

view HomeScreen(
  id: Text,
  edit day: time.Date? = none,
  edit length: Length = 30,
) at "/homes/{id}" in Shell {
  live me = await Server.account.me()
  live home = await Server.homes.one(id)
  live found = await Server.availability.for_new(id, @day, @length)
  live listing = @home.listing
  var start: Int? = none

  // These outlast the dialog, so that an agent can try another time for the same buyer.
  var typed = TypedBuyer {}

  <title>{@listing.address}</title>
  <header>
    <hgroup>
      <h1>{@listing.address}</h1>
      <p>
        {dotted([
          @listing.area,
          @listing.summary,
          @listing.price.map(price => pounds(price)) else "",
        ])}
      </p>
    </hgroup>
    if @me.is_manager { <ManagerButtons home={@home}/> }
  </header>
  <HomeFacts listing={@listing}/>
  <h2>"Choose a time to reserve"</h2>
  <TimePicker found={@found} start={edit @start} on.day={@day = value} on.length={@length = value}>
    view confirm(wanted, is_free) {
      <ReserveForm
        home_id={id}
        wanted={wanted}
        is_free={is_free}
        typed={edit @typed}
        on.close={@start = none}
      />
    }
  </TimePicker>
}

view ReserveForm(
  home_id: Text,
  wanted: Appointment,
  is_free: Bool,
  edit typed: TypedBuyer,
  on.close,
) {
  <form
    on.submit={
      _ = await Server.reserving.reserve(home_id, wanted, form)
      toasts.show("The viewing and its key are reserved.", kind: :success)
      router.push("/")
    }
  >
    if is_free {
      <BuyerFields typed={edit @typed}/>
    }
    <footer>
      <button type="button" on.click={on.close()}>"Close"</button>
      if is_free { <button class="primary">"Reserve viewing and key"</button> }
    </footer>
  </form>
}

view ManagerButtons(home: ListedHome) {
  <div class="row">
    <button
      class="ghost"
      on.click={await Server.homes.set_on_market(home.id, not home.is_on_market)}
    >
      if home.is_on_market { "Take off the market" } else { "Put back on the market" }
    </button>
    <a class="button" href="/homes/{home.id}/edit"><Icon name={icons.pencil}/>"Edit"</a>
  </div>
}

view HomeFacts(listing: Listing) {
  lines = week_lines(listing.week)

  <dl class="facts">
    <div>
      <dt><Icon name={icons.clock}/>"Viewing hours"</dt>
      for line in lines { <dd>{line}</dd> }
      if lines.is_empty() { <dd>"None"</dd> }
    </div>
    <div>
      <dt><Icon name={icons.car}/>"{listing.travel} min from the office"</dt>
      <dd>{gap_rule(listing.travel, listing.longest_wait)}</dd>
    </div>
    if not listing.notes.is_blank() {
      <div>
        <dt><Icon name={icons.sticky_note}/>"Notes for agents"</dt>
        <dd class="as-typed">{listing.notes}</dd>
      </div>
    }
  </dl>
}
