// A building's next tanker, with the buttons that this user has for it.
import calls
import icons { Icon }
import widgets/dialog
import ../../share/words
import ../../src/proposals
import ../../src/schedule { Offer }
import ../../src/summary { Summary, Trouble }
import ./confirmation { Confirmation }
import ./proposal_dialogs { DeclineButton, ProposeButton, open_days }
import ./tank { best_hours }

pub view ProposalPanel(building: Summary) {
  live offer = building.plan.offer
  live decision = calls.deciding_on(building.plan)
  live is_current = building.trouble != :passed and @offer?.answer is some(:awaited | :confirmed)

  action withdraw() {
    skip if running

    if await dialog.confirm(
      "Withdraw this tanker?",
      detail: "{building.details.name} will have none on the way.",
      accept: "Withdraw it",
      is_destructive: true,
    ) {
      await Server.proposals.withdraw(@decision.seen)
    }
  }

  <div
    class="proposal"
    class.awaited={@is_current and @offer?.answer == :awaited}
    class.confirmed={building.trouble is none and @offer?.answer == :confirmed}
  >
    <span class="lorry"><Icon name={icons.truck}/></span>
    <div class="words" role="status">
      if @offer is some(offer) {
        <OfferText building={building} offer={offer}/>
      } else {
        <NoOfferText building={building}/>
      }
    </div>
    <div class="row buttons">
      if building.allowed.has(:look_after) and @is_current and @offer is some(offer) {
        if Confirmation.of(@decision.seen, building.today) is some(shown) {
          <button class="primary" on.click={await Server.proposals.confirm(shown.to_send())}>
            {shown.label}
          </button>
        }
        <DeclineButton building={building} offer={offer}/>
      }
      if building.allowed.has(:dispatch) {
        <ProposeButton building={building} class.primary={not @is_current}/>
        if @offer is not none {
          <button class="ghost" on.click={withdraw()}>"Withdraw"</button>
        }
      }
    </div>
  </div>
}

view OfferText(building: Summary, offer: Offer) {
  live day = words.day(offer.terms.day, building.today)
  live hours = best_hours(building, offer.terms.day)

  <strong>
    match offer.answer {
      :awaited => "A tanker is proposed for {@day}"
      :confirmed => "A tanker is confirmed for {@day}"
      :declined(_) => "The tanker for {@day} was declined"
    }
  </strong>
  <p>
    if offer.answer is :declined(reason) {
      if not reason.is_blank() { "“{reason}” " }
      if not building.allowed.has(:dispatch) { "The dispatcher will propose another day." }
    } else {
      "{words.litres(offer.terms.litres)}, {words.from_today(offer.terms.day, building.today)}"
      if @hours is some(hours) { ", best {hours}." } else { "." }
      if offer.answer is :awaited and not building.allowed.has(:look_after) {
        " {building.caretaker} hasn't answered."
      }
    }
  </p>
  if building.trouble is some(trouble) { <TroubleNote trouble={trouble}/> }
}

pub view TroubleNote(trouble: Trouble) {
  <p class="trouble"><Icon name={icons.triangle_alert}/>{trouble_text(trouble)}</p>
}

table trouble_text(trouble: Trouble) -> Str {
  :passed      => "That day has passed, and no delivery is recorded."
  :other_load  => "The size of this building's load has changed since."
  :no_forecast => "There's no longer a forecast, so the load may not fit."
  :too_early   => "By the latest forecast, a full load won't fit that day."
  :too_late    => "By the latest forecast, the tank runs dry before that day."
}

view NoOfferText(building: Summary) {
  <strong>"No tanker is planned"</strong>
  <p>
    {advice(
      building.stage,
      is_dispatcher: building.allowed.has(:dispatch),
      has_days: not open_days(building).is_empty(),
    )}
  </p>
}

table advice(stage: summary.Stage, is_dispatcher: Bool, has_days: Bool) -> Str {
  :paused | _     | _     => "Deliveries are paused. They can be resumed from this building's menu."
  :dry    | true  | _     => "The tank is dry. Propose today or tomorrow, for the caretaker to confirm."
  :dry    | false | _     => "Your tank shows as dry on the dispatcher's board. Phone them now, or add a reading if that's wrong."
  _       | _     | false => "One can be proposed as soon as there's a forecast."
  _       | true  | true  => "Pick a day in the window, for the caretaker to confirm."
  _       | false | true  => "The dispatcher will propose a day for you to confirm."
}
