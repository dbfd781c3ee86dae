// Every home that the office has listed.
import ../../src/homes
import ./shell { Shell }

view HomesScreen() at "/" in Shell {
  live homes = await Server.homes.list()

  <title>"Homes"</title>
  <h1>"Homes for sale"</h1>
  <ul class="list">
    for home in @homes { <li>{home.listing.address}</li> }
  </ul>
}
