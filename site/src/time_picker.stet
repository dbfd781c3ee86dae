// Choosing when a viewing or a round starts, whether it's new or is being moved.
import time
import widgets/dialog
import ../../share/booking { Appointment, Length, Start }
import ../../share/clock { date_text, time_text }
import ../../src/availability { Opening, Openings, Outlook, RoundOpenings }
import ./day_picker { DayPicker }
import ./key_steps { Itinerary, KeySteps, Stopover }
import ./timeline { Timeline }
import ./wording { day_heading, gap_rule, in_a_list }

pub const usual_lengths: List<Length> = [20, 30, 45, 60, 90, 120]

// Picking a time opens a dialog with its instructions, or with why it can't be had. `confirm` draws
// the form in that dialog, and is told whether the time is still free.
pub view TimePicker(
  found: Openings,
  edit start: Int?,
  on.day: time.Date,
  on.length: Length,
  confirm: view(Appointment, Bool),
) {
  // Until a day is chosen the server suggests one, which mustn't change under an open dialog.
  fn pick(minute: Int) {
    on.day(found.date)
    @start = minute
  }

  <DayPicker
    date={found.date}
    today={found.now.date}
    notes={closed_notes(found.open_weekdays)}
    on.pick={on.day(value)}
  />
  <div class="card stack">
    <div class="row">
      <h2>{day_heading(found.date, found.now.date)}</h2>
      <label class="length end">
        "Length"
        <select value={found.length} on.change={on.length(value)}>
          for length in Set.of(usual_lengths + [found.length]) key length {
            <option value={length}>"{length} minutes"</option>
          }
        </select>
      </label>
    </div>
    if not found.lane.visits.is_empty() {
      <Timeline
        lanes={[copy found.lane]}
        now={if found.date == found.now.date { some(found.now.minute) } else { none }}
      >
        view label(_) { <b>"Already reserved"</b> }
      </Timeline>
    }
    if found.obstacle is some(reason) {
      <p class="empty">{reason}</p>
    } else {
      if found.kept_terms is some(terms) {
        <p class="alert warning">
          "This day is still planned with {terms.travel} minutes' travel, since it was too late to replan it when the home was changed. {gap_rule(terms.travel, terms.longest_wait)}"
        </p>
      }
      <StartGrid openings={found.openings} on.pick={pick(value)}/>
    }
  </div>
  if @start is some(minute) {
    wanted = Appointment { date: found.date, start: minute, length: found.length }
    outlook = outlook_at(found.openings, minute, found.obstacle)
    <dialog.Dialog aria-label="This time" on.close={@start = none}>
      <div class="stack">
        <h2>"{date_text(wanted.date)}, {wanted.span_text()}"</h2>
        <Prospect outlook={outlook}/>
        confirm(wanted, outlook is :free(_))
      </div>
    </dialog.Dialog>
  }
}

// As TimePicker, for the start of a round's first viewing.
pub view RoundPicker(
  found: RoundOpenings,
  edit start: Int?,
  on.day: time.Date,
  confirm: view(Start, Bool),
) {
  fn pick(minute: Int) {
    on.day(found.date)
    @start = minute
  }

  <DayPicker
    date={found.date}
    today={found.now.date}
    notes={closed_notes(found.open_weekdays)}
    on.pick={on.day(value)}
  />
  <div class="card stack">
    <h2>{day_heading(found.date, found.now.date)}</h2>
    if found.lanes.any(lane => not lane.visits.is_empty()) {
      <Timeline
        lanes={found.lanes}
        now={if found.date == found.now.date { some(found.now.minute) } else { none }}
      >
        view label(lane) { <b>{lane.address}</b> }
      </Timeline>
    }
    for i, leg in found.legs key i {
      travel = leg.kept_travel else continue
      <p class="alert warning">
        "{leg.address} is still planned with {travel} minutes' travel on this day, since it was too late to replan it when the home was changed."
      </p>
    }
    if found.obstacle is some(reason) {
      <p class="empty">{reason}</p>
    } else {
      <StartGrid openings={found.openings} is_for_round={true} on.pick={pick(value)}/>
    }
  </div>
  if @start is some(minute) {
    outlook = outlook_at(found.openings, minute, found.obstacle)
    <dialog.Dialog aria-label="This time" on.close={@start = none}>
      <div class="stack">
        <h2>"{date_text(found.date)}, from {time_text(minute)}"</h2>
        if outlook is :free(preview) and preview.instructions.round is some(round) {
          <Itinerary
            round={round}
            stops={found.legs.map(leg => Stopover {
              address: leg.address,
              start: minute + leg.after,
              end: minute + leg.after + leg.length,
            })}
          >
            view notes(_) {}
          </Itinerary>
        } else {
          <Prospect outlook={outlook}/>
        }
        confirm(minute, outlook is :free(_))
      </div>
    </dialog.Dialog>
  }
}

fn closed_notes(open_weekdays: [Bool]) -> List<Text> {
  open_weekdays.map(is_open => Text(if is_open { "" } else { "Closed" }))
}

fn outlook_at(openings: [Opening], start: Int, obstacle: Text?) -> Outlook {
  openings.first_where(it => it.start == start)?.outlook
    else Outlook.refused(obstacle else "That time has already passed.")
}

view StartGrid(openings: [Opening], is_for_round: Bool = false, on.pick: Int) {
  <ul class="legend">
    if is_for_round {
      <li><i class="office"></i>"The first viewing can start then"</li>
    } else {
      <li><i class="office"></i>"Key goes by the office"</li>
      <li><i class="door"></i>"Doorstep handover"</li>
    }
    <li><i class="refused"></i>"Not possible (choose it to see why)"</li>
  </ul>
  <div class="starts" role="group" aria-label="Start time">
    for opening in openings {
      kind = kind_of(opening.outlook)
      <button
        class="plain {kind.name}"
        style.--column="{opening.start % 60 / 5 + 1}"
        style.--narrow-column="{opening.start % 30 / 5 + 1}"
        aria-label="{time_text(opening.start)}{kind.aside}"
        data-tip={if opening.outlook is :refused(reason) { some(reason) } else { none }}
        on.click={on.pick(opening.start)}
      >
        {time_text(opening.start)}
      </button>
    }
  </div>
}

table Kind | aside: Str {
  office   | ""
  door     | ", doorstep handover"
  refused  | ", not possible"
}

fn kind_of(outlook: Outlook) -> Kind {
  :free(preview) = outlook else return :refused
  plan = preview.instructions
  if plan.collect.party is :office and plan.give.party is :office { :office } else { :door }
}

view Prospect(outlook: Outlook) {
  match outlook {
    :refused(reason) => <p class="alert danger" role="status">{reason}</p>
    :free(preview) => {
      <KeySteps plan={preview.instructions}/>
      if not preview.colleagues.is_empty() {
        <p class="alert warning">
          "This changes the handover for {in_a_list(preview.colleagues)}, who will see it flagged."
        </p>
      }
    }
  }
}
