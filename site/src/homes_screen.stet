// Every home that the office has listed.
import fields
import icons { Icon }
import extra/data_table { Query }
import ../../share/cleaning { cleaned }
import ../../src/account
import ../../src/homes { ListedHome }
import ./shell { Shell }
import ./tables { PagedTable }
import ./wording { dotted, pounds, week_lines }

data HomeRow {
  id: Text,
  address: Text,
  about: Text,
  searched: Text,
  price: Int?,
  travel: Int,
  hours: Text,
  is_on_market: Bool,
}

HomeRow is fields.Fields

fn HomeRow.new(home: ListedHome) -> HomeRow {
  listing = home.listing
  about = dotted([listing.area, listing.summary])
  HomeRow {
    id: home.id,
    address: listing.address,
    about,
    searched: cleaned("{listing.address} {about}", :picking),
    price: listing.price,
    travel: listing.travel,
    hours: week_lines(listing.week).join(", "),
    is_on_market: home.is_on_market,
  }
}

view HomesScreen(edit shows_all: Bool = false) at "/homes" in Shell {
  live me = await Server.account.me()
  live homes = await Server.homes.list()
  live off_market = @homes.count(home => not home.is_on_market)
  live rows = @homes.filter(home => @shows_all or home.is_on_market).map(home => HomeRow(home))
  live columns = [
    data_table.column("address", "Home", also_shows: ["searched"]),
    data_table.column("price", "Asking price"),
    data_table.column("travel", "From the office"),
    data_table.column("hours", "Viewing hours", sortable: false, cell_class: "wrap"),
    data_table.actions_column("Viewings", width: 120),
  ]
  var query = Query {}
  live table = data_table.table(
    @rows,
    row => row.id,
    @columns,
    @query,
    default_sort: "address",
    on.query: @query = Query { ..value, search: cleaned(value.search, :picking) },
  )

  <title>"Homes"</title>
  <header>
    <hgroup><h1>"Homes for sale"</h1><p>"Choose a home to reserve a viewing."</p></hgroup>
    if @me.is_manager {
      <a class="button primary" href="/new-home"><Icon name={icons.plus}/>"List a home"</a>
    }
  </header>
  if @homes.is_empty() {
    <p class="empty">
      if @me.is_manager {
        "List your first home, and agents can start reserving viewings."
      } else {
        "Your office manager hasn't listed any homes yet."
      }
    </p>
    return
  }

  <div class="row">
    <data_table.Search table={@table} label="Search homes"/>
    if @off_market > 0 {
      <label>
        <input type="checkbox" checked={edit @shows_all}/>
        "Include {@off_market} off the market"
      </label>
    }
  </div>
  <PagedTable table={@table} label="Homes" empty="No homes are on the market.">
    view cell(row, field) { <HomeCell row={row} field={field}/> }
  </PagedTable>
}

view HomeCell(row: HomeRow, field: Str) {
  match field {
    "address" => <div class="two-lines">
      <span>
        <a class="row-link" href="/homes/{row.id}">{row.address}</a>
        if not row.is_on_market { " " <span class="badge">"Off the market"</span> }
      </span>
      <small class="muted">{row.about}</small>
    </div>
    "price" => if row.price is some(price) { {pounds(price)} } else { "On request" }
    "actions" => <a class="go quiet" href="/homes/{row.id}" aria-label="See times at {row.address}">
      "See times" <Icon name={icons.chevron_right}/>
    </a>
    "travel" => "{row.travel} min"
    else => if row.hours.is_empty() { "None" } else { {row.hours} }
  }
}
