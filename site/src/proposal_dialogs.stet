// The dialogs for proposing a day and declining one. Each shows the proposal that it decides on.
import calls
import time
import widgets/dialog
import widgets/toasts
import ../../share/limits { max_open }
import ../../share/tankers { OpenProposal, Plan, ShownProposal }
import ../../share/words
import ../../src/answering
import ../../src/proposal_days { DayOnOffer }
import ../../src/proposals
import ../../src/runs
import ../../src/summary { Summary }
import ./form_fields { Field, FormIdField }
import ./tank { window_of }
import ./tanker_words { label_for, name_of }

pub fn takes_proposals(building: Summary) -> Bool { building.stage is not :paused | :no_forecast }

// This adds a tanker, unless it's given one to move.
pub view ProposeButton(building: Summary, moved: OpenProposal? = none, ...button) {
  var is_open = false
  live label = match (moved, building.schedule.tankers.is_empty()) {
    (some(_), _) => "Change the day"
    (none, true) => "Propose a day"
    (none, false) => "Add a tanker"
  }
  live purpose = "{@label} for {building.details.name}"

  if takes_proposals(building) {
    <button
      aria-label={
        if moved is some(proposal) { label_for(@purpose, building, proposal) } else { @purpose }
      }
      on.click={@is_open = true}
      ...
    >
      {@label}
    </button>
  }
  if @is_open {
    <ProposeDialog building={building} moved={moved} on.close={@is_open = false}/>
  }
}

view ProposeDialog(building: Summary, moved: OpenProposal?, on.close) {
  live decision =
    calls.deciding_on(Plan.of(building.id, building.details.load, building.schedule.proposals()))
  live days = Server.proposals.days_on_offer(building.id, moved?.id)
  live planned = Server.runs.planned()

  <dialog.Dialog aria-label="Propose a day" class="day-dialog" on.close={on.close()}>
    <form
      key={building.id}
      on.submit={
        await Server.proposals.propose(@decision.seen, moved?.id, form)
        toasts.show("Proposed. {building.caretaker} can now confirm it.", kind: :success)
        on.close()
      }
    >
      <FormIdField/>
      <hgroup>
        <h2>"Which day should the tanker come?"</h2>
        <p>"{words.litres(building.details.load)} for {building.details.name}"</p>
      </hgroup>
      if @days is some(days) {
        <fieldset name="day" class="days" aria-label="Days to choose from">
          for option in days {
            <DayOption
              option={option}
              moved_id={moved?.id}
              today={building.today}
              planned={@planned}
            />
          }
        </fieldset>
        if days.is_empty() {
          <p class="alert warning">{why_no_days(building, moved)}</p>
        }
      }
      if moved is some(proposal) {
        <p class="alert">{what_it_replaces(building, proposal)}</p>
      }
      <footer>
        <button type="button" on.click={on.close()}>"Cancel"</button>
        <button class="primary" disabled={@days?.is_empty() else true}>"Propose it"</button>
      </footer>
    </form>
  </dialog.Dialog>
}

view DayOption(option: DayOnOffer, moved_id: Text?, today: time.Date, planned: List<Summary>?) {
  live day = option.day

  <label class="day">
    <input type="radio" name="day" value="{@day}" aria-label={words.day(@day, today)} required/>
    <strong>{words.day(@day, today)}</strong>
    <small class="hours">{option.best_hours else "any time"}</small>
    if planned is some(buildings) {
      others =
        buildings.sum(it => it.schedule.stops_on(@day).count(stop => stop.proposal.id != moved_id))
      <small class="others">
        if others == 0 { "no others" } else { {others.with_noun("other tanker", "other tankers")} }
      </small>
    }
  </label>
}

fn why_no_days(building: Summary, moved: OpenProposal?) -> Text {
  if building.stage is :paused { return "This building's deliveries are paused." }
  if window_of(building) is none {
    return "With no forecast, only a dry tank gets a tanker, and just one."
  }

  if moved is none {
    "A building can have up to {max_open} open tankers."
  } else {
    "No day suits both this tanker and the others. Move or withdraw one of them first."
  }
}

fn what_it_replaces(building: Summary, proposal: OpenProposal) -> Text {
  day = name_of(building, proposal)
  match proposal.answer {
    :awaited => "This replaces {day}, which hasn't been answered."
    :confirmed => "This replaces {day}, which is confirmed. The new day will need confirming."
    :declined(reason) if reason.is_blank() => "{day} was declined."
    :declined(reason) => "{day} was declined: “{reason}”"
  }
}

pub fn shown_proposal(building: Summary, proposal: OpenProposal) -> ShownProposal {
  ShownProposal { building_id: building.id, load: building.details.load, proposal }
}

pub view DeclineButton(building: Summary, proposal: OpenProposal, ...button) {
  var is_open = false
  live label = if proposal.answer is :confirmed { "Call it off" } else { "Not that day" }

  <button
    class="ghost"
    aria-label={label_for(@label, building, proposal)}
    on.click={@is_open = true}
    ...
  >
    {@label}
  </button>
  if @is_open {
    <DeclineDialog building={building} proposal={proposal} on.close={@is_open = false}/>
  }
}

view DeclineDialog(building: Summary, proposal: OpenProposal, on.close) {
  live decision = calls.deciding_on(shown_proposal(building, proposal))

  <dialog.Dialog aria-label="Decline the tanker" on.close={on.close()}>
    <form
      key={proposal.id}
      on.submit={
        await Server.answering.decline(@decision.seen, form)
        on.close()
      }
    >
      <hgroup>
        <h2>"Decline the tanker for {name_of(building, proposal)}?"</h2>
        <p>{building.details.name}</p>
      </hgroup>
      <Field
        label="Note for the dispatcher"
        hint="Say which day would suit you better."
        name="reason"
        autocomplete="off"
        autofocus
      />
      <footer>
        <button type="button" on.click={on.close()}>"Go back"</button>
        <button class="danger">"Decline it"</button>
      </footer>
    </form>
  </dialog.Dialog>
}
