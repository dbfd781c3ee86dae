// One home, where agents reserve its viewings.
import icons { Icon }
import ../../share/listing { Listing }
import ../../src/account
import ../../src/homes { ListedHome }
import ./shell { Shell }
import ./wording { dotted, gap_rule, pounds, week_lines }

view HomeScreen(id: Text) at "/homes/{id}" in Shell {
  live me = await Server.account.me()
  live home = await Server.homes.one(id)
  live listing = @home.listing

  <title>{@listing.address}</title>
  <header>
    <hgroup>
      <h1>{@listing.address}</h1>
      <p>
        {dotted([
          @listing.area,
          @listing.summary,
          @listing.price.map(price => pounds(price)) else "",
        ])}
      </p>
    </hgroup>
    if @me.is_manager { <ManagerButtons home={@home}/> }
  </header>
  <HomeFacts listing={@listing}/>
}

view ManagerButtons(home: ListedHome) {
  <div class="row">
    <button
      class="ghost"
      on.click={await Server.homes.set_on_market(home.id, not home.is_on_market)}
    >
      if home.is_on_market { "Take off the market" } else { "Put back on the market" }
    </button>
    <a class="button" href="/homes/{home.id}/edit"><Icon name={icons.pencil}/>"Edit"</a>
  </div>
}

view HomeFacts(listing: Listing) {
  lines = week_lines(listing.week)

  <dl class="facts">
    <div>
      <dt><Icon name={icons.clock}/>"Viewing hours"</dt>
      for line in lines { <dd>{line}</dd> }
      if lines.is_empty() { <dd>"None"</dd> }
    </div>
    <div>
      <dt><Icon name={icons.car}/>"{listing.travel} min from the office"</dt>
      <dd>{gap_rule(listing.travel, listing.longest_wait)}</dd>
    </div>
    if not listing.notes.is_blank() {
      <div>
        <dt><Icon name={icons.sticky_note}/>"Notes for agents"</dt>
        <dd class="as-typed">{listing.notes}</dd>
      </div>
    }
  </dl>
}
