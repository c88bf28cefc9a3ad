// A building's tankers, with the buttons that this user has for each.
import calls
import icons { Icon }
import widgets/dialog
import widgets/toasts
import ../../share/tankers { Batch, Tanker }
import ../../share/words
import ../../src/answering
import ../../src/batches
import ../../src/proposals
import ../../src/summary { Summary }
import ./confirmation { BatchConfirmation, Confirmation }
import ./proposal_dialogs { DeclineButton, ProposeButton, shown_proposal, takes_proposals }
import ./tanker_words { label_for, name_of, runs_out, turn_of }
import ./trouble_note { TroubleNote }

pub view ProposalPanel(building: Summary) {
  live tankers = building.schedule.tankers

  <div class="tankers" class.several={@tankers.size > 1}>
    <div class="proposal" class.overview={not @tankers.is_empty()}>
      if @tankers.is_empty() { <span class="lorry"><Icon name={icons.truck}/></span> }
      <div class="words" role="status">
        if @tankers.is_empty() {
          <NoTankerText building={building}/>
        } else {
          <Overview building={building}/>
        }
      </div>
      <div class="row buttons">
        if building.allowed.has(:look_after) { <ConfirmAllButton building={building}/> }
        if building.allowed.has(:dispatch) {
          <ProposeButton building={building} class.primary={@tankers.is_empty()}/>
        }
      </div>
    </div>
    for tanker in @tankers key tanker.proposal.id {
      <TankerRow building={building} tanker={tanker}/>
    }
  </div>
}

view Overview(building: Summary) {
  live tankers = building.schedule.tankers
  live confirmed = @tankers.count(it => it.proposal.answer is :confirmed)
  live awaited = @tankers.count(it => it.proposal.answer is :awaited)

  if @tankers.size > 1 {
    <strong>
      "{@tankers.size} tankers: {@confirmed} confirmed"
      if @awaited > 0 { ", {@awaited} unanswered" }
    </strong>
  }
  if runs_out(building) is some(when) {
    <p class="runs-out">"With the planned tankers, the water runs out on {when}."</p>
  }
}

// The view stays while it has no button, so that it notices every change to the batch.
view ConfirmAllButton(building: Summary) {
  live unanswered = building.schedule.tankers.filter(it => it.proposal.answer is :awaited)
  live proposals = @unanswered.filter(it => it.trouble is none).map(it => it.proposal)
  live decision = calls.deciding_on(Batch { building_id: building.id, proposals: @proposals })

  if BatchConfirmation.of(@decision.seen, @unanswered.size) is some(shown) {
    <button
      class="primary"
      on.click={
        count = await Server.batches.confirm_all(shown.to_send())
        toasts.show("{count} tankers confirmed.", kind: :success)
      }
    >
      {shown.label}
    </button>
  }
}

view TankerRow(building: Summary, tanker: Tanker) {
  live proposal = tanker.proposal
  live decision = calls.deciding_on(shown_proposal(building, @proposal))
  live is_current = tanker.trouble != :passed and @proposal.answer is :awaited | :confirmed
  live is_listed = building.schedule.tankers.size > 1

  action withdraw() {
    skip if running

    others = if @is_listed { "keeps its other tankers" } else { "will have none on the way" }
    if await dialog.confirm(
      "Withdraw the tanker for {name_of(building, @proposal)}?",
      detail: "{building.details.name} {others}.",
      accept: "Withdraw it",
      is_destructive: true,
    ) {
      await Server.proposals.withdraw(@decision.seen)
    }
  }

  <div
    class="proposal open"
    class.awaited={@is_current and @proposal.answer == :awaited}
    class.confirmed={tanker.trouble is none and @proposal.answer == :confirmed}
  >
    <span class="lorry"><Icon name={icons.truck}/></span>
    <div class="words" role="status"><TankerText building={building} tanker={tanker}/></div>
    <div class="row buttons">
      if building.allowed.has(:look_after) and @is_current {
        if Confirmation.of(@decision.seen, building.today) is some(shown) {
          <button
            class="primary"
            class.small={@is_listed}
            aria-label="{shown.label}{turn_of(building, @proposal)}"
            on.click={await Server.answering.confirm(shown.to_send())}
          >
            {shown.label}
          </button>
        }
        <DeclineButton building={building} proposal={@proposal} class.small={@is_listed}/>
      }
      if building.allowed.has(:dispatch) {
        <ProposeButton
          building={building}
          moved={@proposal}
          class.primary={not @is_current}
          class.small={@is_listed}
        />
        <button
          class="ghost"
          class.small={@is_listed}
          aria-label={label_for("Withdraw", building, @proposal)}
          on.click={withdraw()}
        >
          "Withdraw"
        </button>
      }
    </div>
  </div>
}

// In a list, each begins with its day, so that the days can be read straight down.
view TankerText(building: Summary, tanker: Tanker) {
  live proposal = tanker.proposal
  live day = name_of(building, @proposal)
  live is_alone = building.schedule.tankers.size == 1

  <strong>
    match (@proposal.answer, @is_alone) {
      (:awaited, true) => "A tanker is proposed for {@day}"
      (:confirmed, true) => "A tanker is confirmed for {@day}"
      (:declined(_), true) => "The tanker for {@day} was declined"
      (:awaited, false) => "{@day} is proposed"
      (:confirmed, false) => "{@day} is confirmed"
      (:declined(_), false) => "{@day} was declined"
    }
  </strong>
  <p>
    if @proposal.answer is :declined(reason) {
      if not reason.is_blank() { "“{reason}” " }
      if not building.allowed.has(:dispatch) { "The dispatcher will propose another day." }
    } else {
      {words.litres(@proposal.terms.litres)}
      if @is_alone { ", {words.from_today(@proposal.terms.day, building.today)}" }
      if tanker.best_hours(building.today) is some(hours) { ", best {hours}." } else { "." }
      if @is_alone and @proposal.answer is :awaited and not building.allowed.has(:look_after) {
        " {building.caretaker} hasn't answered."
      }
    }
  </p>
  <TroubleNote tanker={tanker} today={building.today}/>
}

view NoTankerText(building: Summary) {
  <strong>"No tanker is planned"</strong>
  <p>
    {advice(
      building.stage,
      is_dispatcher: building.allowed.has(:dispatch),
      has_days: takes_proposals(building),
    )}
  </p>
}

table advice(stage: summary.Stage, is_dispatcher: Bool, has_days: Bool) -> Str {
  :paused | _     | _     => "Deliveries are paused. They can be resumed from this building's menu."
  :dry    | true  | _     => "The tank is dry. Propose today or tomorrow, for the caretaker to confirm."
  :dry    | false | _     => "Your tank shows as dry on the dispatcher's board. Phone them now, or add a reading if that's wrong."
  _       | _     | false => "One can be proposed as soon as there's a forecast."
  _       | true  | true  => "Pick a day in the window, for the caretaker to confirm."
  _       | false | true  => "The dispatcher will propose a day for you to confirm."
}
