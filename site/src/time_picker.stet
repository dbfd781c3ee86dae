// Choosing when a viewing or a round starts, whether it's new or is being moved.
import time
import widgets/dialog
import ../../share/booking { Appointment, Length, Start }
import ../../share/clock { date_text, time_text }
import ../../src/availability { Opening, Openings, Outlook, ShownStop }
import ../../src/diary { Lane }
import ../../src/old_travel { OldTravel }
import ./day_picker { DayPicker }
import ./key_steps { Itinerary, KeySteps }
import ./timeline { Timeline }
import ./wording { day_heading, gap_rule, in_a_list }

pub const usual_lengths: List<Length> = [20, 30, 45, 60, 90, 120]

// `confirm` draws the form in the chosen time's dialog, and is told whether it's still free.
pub view TimePicker(
  found: Openings,
  edit start: Int?,
  on.day: time.Date,
  on.length: Length,
  confirm: view(Appointment, Bool),
) {
  live length = Length(found.stops[0].end)

  <Picker found={found} start={edit @start} on.day={on.day(value)}>
    view heading(day) {
      <div class="row">
        <h2>{day}</h2>
        <label class="length end">
          "Length"
          <select value={@length} on.change={on.length(value)}>
            for minutes in Set.of(usual_lengths + [@length]) key minutes {
              <option value={minutes}>"{minutes} minutes"</option>
            }
          </select>
        </label>
      </div>
    }
    view lane_label(_) { <b>"Already reserved"</b> }
    view warning(_, travel) {
      if found.obstacle is none {
        <p class="alert warning">
          "This day is still planned with {travel.planned} minutes' travel, since it was too late to replan it when the home was changed. {gap_rule(travel.planned, travel.longest_wait)}"
        </p>
      }
    }
    view legend() {
      <li><i class="office"></i>"Key goes by the office"</li>
      <li><i class="door"></i>"Doorstep handover"</li>
    }
    view chosen(minute, outlook) {
      wanted = Appointment { date: found.date, start: minute, length: @length }
      <h2>"{date_text(wanted.date)}, {wanted.span_text()}"</h2>
      <Prospect outlook={outlook}/>
      confirm(wanted, outlook is :free(_))
    }
  </Picker>
}

// As TimePicker, for the start of a round's first viewing.
pub view RoundPicker(
  found: Openings,
  edit start: Int?,
  on.day: time.Date,
  confirm: view(Start, Bool),
) {
  <Picker found={found} start={edit @start} on.day={on.day(value)}>
    view heading(day) { <h2>{day}</h2> }
    view lane_label(lane) { <b>{lane.address}</b> }
    view warning(address, travel) {
      <p class="alert warning">
        "{address} is still planned with {travel.planned} minutes' travel on this day, since it was too late to replan it when the home was changed."
      </p>
    }
    view legend() {
      <li><i class="office"></i>"The first viewing can start then"</li>
    }
    view chosen(minute, outlook) {
      <h2>"{date_text(found.date)}, from {time_text(minute)}"</h2>
      if outlook is :free(preview) and preview.instructions.round is some(round) {
        <Itinerary round={round} stops={found.stops.map(stop => later_by(stop, minute))}>
          view notes(_) {}
        </Itinerary>
      } else {
        <Prospect outlook={outlook}/>
      }
      confirm(minute, outlook is :free(_))
    }
  </Picker>
}

fn later_by(stop: ShownStop, minutes: Int) -> ShownStop {
  ShownStop { ..stop, start: stop.start + minutes, end: stop.end + minutes }
}

// The days, the drawing, the grid of times and the dialog that picking one opens. The views that
// it's given are all that differs between a viewing and a round.
view Picker(
  found: Openings,
  edit start: Int?,
  on.day: time.Date,
  heading: view(Text),
  lane_label: view(Lane),
  warning: view(Text, OldTravel),
  legend: view(),
  chosen: view(Int, Outlook),
) {
  // Until a day is chosen the server suggests one, which mustn't change under an open dialog.
  fn pick(minute: Int) {
    on.day(found.date)
    @start = minute
  }

  <DayPicker
    date={found.date}
    today={found.now.date}
    notes={found.open_weekdays.map(is_open => Text(if is_open { "" } else { "Closed" }))}
    on.pick={on.day(value)}
  />
  <div class="card stack">
    heading(day_heading(found.date, found.now.date))
    if found.lanes.any(lane => not lane.visits.is_empty()) {
      <Timeline
        lanes={found.lanes}
        now={if found.date == found.now.date { some(found.now.minute) } else { none }}
        label={lane_label}
      />
    }
    for i, stop in found.stops key i {
      if stop.old_travel is some(travel) { warning(stop.address, travel) }
    }
    if found.obstacle is some(reason) {
      <p class="empty">{reason}</p>
    } else {
      <ul class="legend">
        legend()
        <li><i class="refused"></i>"Not possible (choose it to see why)"</li>
      </ul>
      <StartGrid openings={found.openings} on.pick={pick(value)}/>
    }
  </div>
  if @start is some(minute) {
    <dialog.Dialog aria-label="This time" on.close={@start = none}>
      <div class="stack">chosen(minute, outlook_at(found, minute))</div>
    </dialog.Dialog>
  }
}

fn outlook_at(found: Openings, start: Int) -> Outlook {
  found.openings.first_where(it => it.start == start)?.outlook
    else Outlook.refused(found.obstacle else "That time has already passed.")
}

view StartGrid(openings: [Opening], on.pick: Int) {
  <div class="starts" role="group" aria-label="Start time">
    for opening in openings {
      kind = kind_of(opening.outlook)
      <button
        class="plain {kind.name}"
        style.--column="{opening.start % 60 / 5 + 1}"
        style.--narrow-column="{opening.start % 30 / 5 + 1}"
        aria-label="{time_text(opening.start)}{kind.aside}"
        data-tip={if opening.outlook is :refused(reason) { some(reason) } else { none }}
        on.click={on.pick(opening.start)}
      >
        {time_text(opening.start)}
      </button>
    }
  </div>
}

table Kind | aside: Str {
  office   | ""
  door     | ", doorstep handover"
  refused  | ", not possible"
}

fn kind_of(outlook: Outlook) -> Kind {
  :free(preview) = outlook else return :refused
  plan = preview.instructions
  if plan.collect.party is :office and plan.give.party is :office { :office } else { :door }
}

view Prospect(outlook: Outlook) {
  match outlook {
    :refused(reason) => <p class="alert danger" role="status">{reason}</p>
    :free(preview) => {
      <KeySteps plan={preview.instructions}/>
      if not preview.colleagues.is_empty() {
        <p class="alert warning">
          "This changes the handover for {in_a_list(preview.colleagues)}, who will see it flagged."
        </p>
      }
    }
  }
}
