// The forms for a viewing's buyer and its agent.
import calls
import editing { Draft }
import widgets/dialog
import ../../share/booking { Buyer }
import ../../src/amending { Assignment }
import ../../src/people
import ../../src/viewings { Viewing }
import ./layout { Field }

pub data TypedBuyer { name: Text = "", contact: Text = "", notes: Text = "" }

// A new buyer's details, in a form that reserves.
pub view BuyerFields(edit typed: TypedBuyer) {
  <div class="pair">
    <Field
      label="Buyer's name"
      name="name"
      value={edit @typed.name}
      required
      autofocus
      autocomplete="off"
    />
    <Field label="Phone or email" name="contact" value={edit @typed.contact} autocomplete="off"/>
  </div>
  <label>"Notes" <textarea name="notes" value={edit @typed.notes}></textarea></label>
}

pub view BuyerCard(id: Text, buyer: Buyer, may_edit: Bool, is_on_round: Bool) {
  var is_editing = false

  <div class="card stack">
    <div class="row">
      <h2>"The buyer"</h2>
      if may_edit and not @is_editing {
        <button class="ghost small end" on.click={@is_editing = true}>"Edit details"</button>
      }
    </div>
    if @is_editing {
      <BuyerEditor id={id} buyer={buyer} on.close={@is_editing = false}/>
    } else {
      <p class="two-lines as-typed"><b>{buyer.name}</b><span>{buyer.contact}</span></p>
      if not buyer.notes.is_blank() { <p class="as-typed">{buyer.notes}</p> }
      <small class="muted">
        "Only this viewing's agent and the managers can see these details."
        if is_on_round { " They're the same for the whole round." }
      </small>
    }
  </div>
}

view BuyerEditor(id: Text, buyer: Buyer, on.close) {
  var draft = Draft.of(buyer)

  <form
    edits={edit @draft}
    key={id}
    on.submit={
      await Server.amending.update_buyer(id, form)
      on.close()
    }
  >
    <Field label="Buyer's name" value={edit @draft.name} required autofocus/>
    <Field label="Phone or email" value={edit @draft.contact}/>
    <label>"Notes" <textarea value={edit @draft.notes}></textarea></label>
    <footer>
      <button type="button" on.click={on.close()}>"Discard"</button>
      <button class="primary">"Save"</button>
    </footer>
  </form>
}

pub fn giving_label(viewing: Viewing) -> Str {
  if viewing.instructions.round is none {
    "Give to someone else"
  } else {
    "Give the round to someone else"
  }
}

fn assignment(viewing: Viewing) -> Assignment {
  Assignment {
    id: viewing.id,
    agent_id: viewing.agent_id,
    date: viewing.date,
    start: viewing.instructions.start,
    end: viewing.instructions.end,
  }
}

// `round_viewings` are those of the viewing's round, if it's on one.
pub view ReassignDialog(
  viewing: Viewing,
  round_viewings: [Viewing],
  only_agent_id: Text?,
  on.close,
) {
  live everyone = Server.people.list()
  live decision = calls.deciding_on(assignment(viewing))
  live round_decision = calls.deciding_on(round_viewings.map(assignment))

  <dialog.Dialog aria-label={giving_label(viewing)} on.close={on.close()}>
    <form
      on.submit={
        if round_viewings.is_empty() {
          await Server.amending.reassign(@decision.seen, form)
        } else {
          await Server.amending.reassign_round(viewing.id, @round_decision.seen, form)
        }

        on.close()
      }
    >
      <h2>{giving_label(viewing)}</h2>
      if round_viewings.is_empty() {
        <p>"{viewing.agent}, the new agent and anyone they hand over with will see it flagged."</p>
      } else {
        <p>
          "All {round_viewings.size} viewings go together, with their buyer. {viewing.agent} and the new agent will see each one flagged."
        </p>
      }
      if only_agent_id is not none {
        <p class="alert warning">
          "It's too late to get there from the office, so it can only go to whoever is to hand over the key at the door."
        </p>
      }
      <label>
        "New agent"
        <select name="agent_id" required>
          <option value="">"Choose…"</option>
          for person in @everyone else [] {
            if person.is_invited or person.is_disabled or person.id == viewing.agent_id { continue }
            if only_agent_id is some(id) and person.id != id { continue }
            <option value={person.id}>{person.name}</option>
          }
        </select>
      </label>
      <footer>
        <button type="button" on.click={on.close()}>"Close"</button>
        <button class="primary">"Give it to them"</button>
      </footer>
    </form>
  </dialog.Dialog>
}
