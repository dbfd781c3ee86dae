// The manager's forms for listing a home and for changing one.
import editing { Draft }
import router
import time
import widgets/toasts
import ../../share/clock { weekday_names }
import ../../share/listing { Hours, Listing }
import ../../src/homes
import ./layout { Field }
import ./shell { ManagersOnly }
import ./wording

const usual_hours = Hours {
  opens: time.TimeOfDay { hour: 9, minute: 0, second: 0, ms: 0 },
  closes: time.TimeOfDay { hour: 18, minute: 0, second: 0, ms: 0 },
}

// Monday to Saturday.
fn usual_week() -> List<Hours?> { List.filled(6, some(usual_hours)) + [none] }

view NewHomeScreen() at "/new-home" in ManagersOnly {
  var draft = Draft<Listing>.blank().preset((edit new) => new.week.set(usual_week()))

  <title>"List a home"</title>
  <h1>"List a home"</h1>
  <form
    class="listing-form"
    edits={edit @draft}
    key={1}
    on.submit={
      id = await Server.homes.add(form)
      form.reset()
      router.push("/homes/{id}")
    }
  >
    <ListingFields listing={edit @draft}/>
    <footer>
      <button type="button" on.click={router.push("/homes")}>"Cancel"</button>
      <button class="primary">"List this home"</button>
    </footer>
  </form>
}

view EditHomeScreen(id: Text) at "/homes/{id}/edit" in ManagersOnly {
  live home = await Server.homes.one(id)
  var draft = Draft.of(@home.listing)

  <title>"Edit {@home.listing.address}"</title>
  <hgroup>
    <h1>"Edit {@home.listing.address}"</h1>
    <p>
      "A new travel time redraws the viewings that are still to come, and flags their agents. Today keeps the old one if the key has already left, or would have had to."
    </p>
  </hgroup>
  <form
    class="listing-form"
    edits={edit @draft}
    key={id}
    on.submit={
      await Server.homes.update(id, form)
      toasts.show("Changes saved", kind: :success)
      router.push("/homes/{id}")
    }
  >
    <ListingFields listing={edit @draft}/>
    <footer>
      <button type="button" on.click={router.push("/homes/{id}")}>"Cancel"</button>
      <button class="primary">"Save changes"</button>
    </footer>
  </form>
}

view ListingFields(edit listing: Draft<Listing>) {
  <div class="columns">
    <div class="card stack">
      <h2>"The home"</h2>
      <Field label="Address" value={edit @listing.address} placeholder="3 Mill Lane" required/>
      <Field label="Town or area" value={edit @listing.area}/>
      <div class="pair">
        <Field label="In a few words" value={edit @listing.summary} placeholder="3-bed terrace"/>
        <Field label="Asking price (£)" inputmode="numeric" value={edit @listing.price}/>
      </div>
      <label>
        "Notes for agents"
        <textarea value={edit @listing.notes} placeholder="Parking, pets, a stiff lock…"></textarea>
      </label>
      <h2>"The key"</h2>
      <div class="pair">
        <Field label="Minutes from the office" type="number" value={edit @listing.travel} required/>
        <Field
          label="Longest doorstep wait (minutes)"
          type="number"
          value={edit @listing.longest_wait}
          required
        />
      </div>
      if @listing.travel.value() is some(travel) and @listing.longest_wait.value() is some(wait) {
        <p class="muted">{wording.gap_rule(travel, wait)}</p>
      }
    </div>
    <div class="card stack">
      <h2>"Viewing hours"</h2>
      for i, _ in @listing.week key i {
        <HoursFields weekday={weekday_names[i]} hours={edit @listing.week[i]}/>
      }
    </div>
  </div>
}

view HoursFields(weekday: Str, edit hours: Draft<Hours?>) {
  <div class="hours-row">
    <label>
      <input
        type="checkbox"
        checked={edit @hours}
        on.change={if checked and @hours.value() is none { @hours.set(usual_hours) }}
      />
      {weekday}
    </label>
    if @hours.is_on() {
      <div><input type="time" aria-label="{weekday} from" value={edit @hours.opens} required/></div>
      <div>
        <input type="time" aria-label="{weekday} until" value={edit @hours.closes} required/>
      </div>
    } else {
      <span class="muted">"No viewings"</span>
    }
  </div>
}
