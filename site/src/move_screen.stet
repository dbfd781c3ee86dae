// Choosing a new time for a viewing, or for its round.
import router
import time
import widgets/toasts
import ../../share/booking { Length }
import ../../share/clock { date_text, span_text, time_text }
import ../../src/amending
import ../../src/availability
import ../../src/viewings
import ./shell { Shell }
import ./time_picker { RoundPicker, TimePicker }
import ./wording { in_a_list }

view MoveScreen(
  id: Text,
  edit day: time.Date? = none,
  edit length: Length? = none,
) at "/viewings/{id}/move" in Shell {
  live viewing = await Server.viewings.one(id)
  live found = await Server.availability.for_move(id, @day, @length)
  live plan = @viewing.instructions
  var start: Int? = none

  <MoveHeader id={id} what="viewing">
    <p>"{@viewing.address}, now {date_text(@viewing.date)}, {span_text(@plan.start, @plan.end)}"</p>
  </MoveHeader>
  <TimePicker found={@found} start={edit @start} on.day={@day = value} on.length={@length = value}>
    view confirm(wanted, is_free) {
      <MoveForm
        id={id}
        is_free={is_free}
        done="The viewing and its key are moved."
        on.move={await Server.amending.move(id, wanted)}
        on.close={@start = none}
      />
    }
  </TimePicker>
}

view MoveRoundScreen(
  id: Text,
  edit day: time.Date? = none,
) at "/viewings/{id}/move-round" in Shell {
  live viewings = await Server.viewings.round(id)
  live found = await Server.availability.for_round_move(id, @day)
  var start: Int? = none

  <MoveHeader id={id} what="round">
    if @viewings.first() is some(first) {
      <p>
        "{in_a_list(@viewings.map(viewing => viewing.address))}, now {date_text(first.date)} from {time_text(first.instructions.start)}"
      </p>
    }
  </MoveHeader>
  <RoundPicker found={@found} start={edit @start} on.day={@day = value}>
    view confirm(minute, is_free) {
      <MoveForm
        id={id}
        is_free={is_free}
        done="The round and its keys are moved."
        on.move={await Server.amending.move_round(id, @found.date, minute)}
        on.close={@start = none}
      />
    }
  </RoundPicker>
}

view MoveHeader(id: Text, what: Str, children: view()) {
  <title>"Move a {what}"</title>
  <header>
    <hgroup>
      <h1>"Move your {what}"</h1>
      children()
    </hgroup>
    <a class="button" href="/viewings/{id}">"Leave it as it is"</a>
  </header>
}

// `done` is what the agent is told once `on.move` has saved it.
view MoveForm(id: Text, is_free: Bool, done: Text, on.move, on.close) {
  <form
    on.submit={
      await on.move()
      toasts.show(done, kind: :success)
      router.push("/viewings/{id}")
    }
  >
    <footer>
      <button type="button" on.click={on.close()}>"Close"</button>
      if is_free { <button class="primary">"Move it here"</button> }
    </footer>
  </form>
}
