// One viewing, with what its agent or a manager can do to it.
import calls
import icons { Icon }
import router
import widgets/dialog
import widgets/toasts
import ../../share/clock { date_text, span_text }
import ../../share/instructions { Instructions }
import ../../src/amending
import ../../src/cancelling { Cancellation, RoundCancellation }
import ../../src/flags
import ../../src/homes
import ../../src/releasing
import ../../src/viewings
import ./agenda_screen { Badges, RoundCard, TravelWarning }
import ./flag_card { FlagCard }
import ./key_steps { KeySteps }
import ./shell { Shell }
import ./viewing_forms { BuyerCard, ReassignDialog, giving_label }
import ./wording { dotted }

view ViewingScreen(id: Text) at "/viewings/{id}" in Shell {
  live viewing = await Server.viewings.one(id)
  live allowed = await Server.amending.allowed(id)
  live cancellation = await Server.cancelling.offer(id)
  live round_viewings = await Server.viewings.round(id)
  live round_cancellation = await Server.cancelling.round_offer(id)
  live flags = await Server.flags.mine()
  live home = Server.homes.one(@viewing.home_id)
  live plan = @viewing.instructions
  var is_reassigning = false

  <title>"Viewing at {@viewing.address}"</title>
  <header>
    <hgroup>
      <h1>
        <a class="quiet" href="/homes/{@viewing.home_id}?day={@viewing.date}">{@viewing.address}</a>
      </h1>
      <p>{dotted([date_text(@viewing.date), span_text(@plan.start, @plan.end), @viewing.agent])}</p>
    </hgroup>
    <div class="row">
      if @allowed.may_reassign {
        <button on.click={@is_reassigning = true}>
          <Icon name={icons.users}/>{giving_label(@viewing)}
        </button>
      }
      if @allowed.may_move and @plan.round is none {
        <a class="button" href="/viewings/{id}/move"><Icon name={icons.calendar_clock}/>"Move"</a>
      } else if @allowed.may_move {
        <a class="button" href="/viewings/{id}/move-round">
          <Icon name={icons.calendar_clock}/>"Move the round"
        </a>
      }
      if @cancellation is some(offer) {
        <CancelButton offer={offer} plan={@plan} round_size={@round_viewings.size}/>
      }
      if @round_cancellation is some(offer) {
        <CancelRoundButton offer={offer} round_size={@round_viewings.size}/>
      }
      if @allowed.may_release { <ReleaseButton id={id}/> }
    </div>
  </header>
  for flag in @flags if flag.mark.viewing_id == id key flag.mark.viewing_id {
    <FlagCard flag={flag}/>
  }
  if @plan.is_key_duty {
    <p class="alert">
      if @plan.round is none {
        "The visit is cancelled, but the key still has to pass through these hands. Until this duty is under way, it ends by itself if a change to the day lets the key do without it, as when someone reserves this time."
      } else {
        "The visit is cancelled, but the round had already left. Keep the key until the round is back, and skip this home."
      }
      if @viewing.can_be_given_away { " A manager can also give it to someone else." }
      if @allowed.may_release {
        " If the key never left the office, or you've brought it back, say so above to end this duty."
      }
    </p>
  }
  <div class="card stack viewing">
    <div class="row">
      <h2>
        if @viewing.is_mine { "Your instructions" } else { "{@viewing.agent}'s instructions" }
      </h2>
      <Badges viewing={@viewing}/>
    </div>
    <KeySteps plan={@plan} buyer={@viewing.buyer} absences={@viewing.absences}/>
    <TravelWarning viewing={@viewing}/>
  </div>
  if @plan.round is some(round) { <RoundCard round={round} viewings={@round_viewings}/> }
  <div class="columns">
    if @viewing.buyer is some(buyer) {
      <BuyerCard
        id={id}
        buyer={buyer}
        may_edit={@allowed.may_edit_buyer}
        is_on_round={@plan.round is not none}
      />
    }
    if @home?.listing.notes is some(notes) and not notes.is_blank() {
      <div class="card stack"><h2>"About the home"</h2><p class="as-typed">{notes}</p></div>
    }
  </div>
  if @is_reassigning {
    <ReassignDialog
      viewing={@viewing}
      round_viewings={@round_viewings}
      only_agent_id={@allowed.only_agent_id}
      on.close={@is_reassigning = false}
    />
  }
}

view CancelButton(offer: Cancellation, plan: Instructions, round_size: Int) {
  live decision = calls.deciding_on(offer)
  live consequence = if offer.leaves_key_duty and plan.round is not none {
    "The visit will be cancelled, but the round has already left, so you'll have a key duty: keep the key, and skip this home. If the key is at the office, open that duty and say so."
  } else if round_size == 2 {
    "The key is released. The round's other viewing keeps its time, and becomes an ordinary one."
  } else if plan.round is not none {
    "The key is released. The round's other viewings keep their times, and its leaving and return are worked out afresh."
  } else if offer.leaves_key_duty and plan.collect.party is :office {
    "The visit will be cancelled, but you were already due to collect the key, so you'll keep a key duty. If the key is at the office, open that duty and say so."
  } else if offer.leaves_key_duty {
    "The visit will be cancelled, but the key can't do without you. You'll keep a key duty, to take it and pass it on at the same times, for as long as it's needed."
  } else {
    "The key is released, and anyone whose handover changes will see it flagged."
  }

  <button
    class="danger"
    on.click={
      if await dialog.confirm(
        "Cancel this viewing?",
        detail: @consequence,
        accept: "Yes, cancel it",
        decline: "Keep it",
        is_destructive: true,
      ) {
        await Server.cancelling.cancel(@decision.seen)
        toasts.show("The viewing is cancelled.")
        router.replace("/")
      }
    }
  >
    "Cancel viewing"
  </button>
}

view CancelRoundButton(offer: RoundCancellation, round_size: Int) {
  live decision = calls.deciding_on(offer)
  live count = offer.viewings.size.with_noun("viewing", "viewings")
  live label = if offer.viewings.size == round_size {
    "Cancel the whole round"
  } else {
    "Cancel the rest of the round"
  }

  live consequence = if offer.viewings.any(it => it.leaves_key_duty) {
    "That cancels {@count}, but the round has already left, so you'll have a key duty for each. If a key is at the office, open its duty and say so."
  } else {
    "That cancels {@count}, and releases their keys."
  }

  <button
    class="danger"
    on.click={
      if await dialog.confirm(
        "{@label}?",
        detail: @consequence,
        accept: "Yes, cancel it",
        decline: "Keep it",
        is_destructive: true,
      ) {
        await Server.cancelling.cancel_round(@decision.seen)
        toasts.show("The viewings are cancelled.")
        router.replace("/")
      }
    }
  >
    {@label}
  </button>
}

view ReleaseButton(id: Text) {
  <button
    class="primary"
    on.click={
      if await dialog.confirm(
        "Is the key at the office now?",
        detail: "Your key duty will end, and anyone who was to get the key from you will be told to collect it there.",
        accept: "Yes, it's there",
        decline: "Not yet",
      ) {
        await Server.releasing.release(id)
        toasts.show("Your key duty has ended.")
        router.replace("/")
      }
    }
  >
    <Icon name={icons.store}/>"The key is at the office"
  </button>
}
