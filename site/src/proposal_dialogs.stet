// The dialogs for proposing a day and declining one. Each shows the proposal that it decides on.
import calls
import time
import widgets/dialog
import widgets/toasts
import ../../share/chennai
import ../../share/words
import ../../src/proposals
import ../../src/schedule { Offer }
import ../../src/runs { Run }
import ../../src/summary { Summary }
import ./layout { Field }
import ./tank { best_hours }

// Returns the days that can be proposed now, up to four weeks' worth.
pub fn open_days(building: Summary) -> List<time.Date> {
  if building.stage is :paused { return [] }
  if building.stage is :dry { return chennai.days_from(building.today, 2) }
  window = building.window else return []
  chennai.days_from(max(building.today, window.first_day()), 28).filter(day => window.has(day))
}

pub view ProposeButton(building: Summary, ...button) {
  var is_open = false
  live label = if building.plan.offer is none { "Propose a day" } else { "Change the day" }

  if not open_days(building).is_empty() {
    <button aria-label="{@label} for {building.details.name}" on.click={@is_open = true} ...>
      {@label}
    </button>
  }
  if @is_open {
    <ProposeDialog building={building} on.close={@is_open = false}/>
  }
}

view ProposeDialog(building: Summary, on.close) {
  live decision = calls.deciding_on(building.plan)
  live planned = Server.runs.planned()

  <dialog.Dialog aria-label="Propose a day" class="day-dialog" on.close={on.close()}>
    <form
      key={building.id}
      on.submit={
        await Server.proposals.propose(@decision.seen, form)
        toasts.show("Proposed. {building.caretaker} can now confirm it.", kind: :success)
        on.close()
      }
    >
      <hgroup>
        <h2>"Which day should the tanker come?"</h2>
        <p>"{words.litres(building.plan.load)} for {building.details.name}"</p>
      </hgroup>
      <fieldset name="day" class="days" aria-label="Days to choose from">
        for day in open_days(building) key day {
          <DayChoice building={building} day={day} planned={@planned}/>
        }
      </fieldset>
      if building.plan.offer is some(offer) {
        <p class="alert">{what_it_replaces(offer, building.today)}</p>
      }
      <footer>
        <button type="button" on.click={on.close()}>"Cancel"</button>
        <button class="primary">"Propose it"</button>
      </footer>
    </form>
  </dialog.Dialog>
}

view DayChoice(building: Summary, day: time.Date, planned: List<Run>?) {
  <label class="day">
    <input
      type="radio"
      name="day"
      value="{day}"
      aria-label={words.day(day, building.today)}
      required
    />
    <strong>{words.day(day, building.today)}</strong>
    <small class="hours">{best_hours(building, day) else "any time"}</small>
    if planned is some(all_runs) {
      others = all_runs
          .first_where(it => it.day == day)?.stops
          .count(it => it.building.id != building.id)
        else 0
      <small class="others">
        if others == 0 { "no others" } else { {others.with_noun("other tanker", "other tankers")} }
      </small>
    }
  </label>
}

fn what_it_replaces(offer: Offer, today: time.Date) -> Text {
  day = words.day(offer.terms.day, today)
  match offer.answer {
    :awaited => "This replaces {day}, which hasn't been answered."
    :confirmed => "This replaces {day}, which is confirmed. The new day will need confirming."
    :declined(reason) if reason.is_blank() => "{day} was declined."
    :declined(reason) => "{day} was declined: “{reason}”"
  }
}

pub view DeclineButton(building: Summary, offer: Offer) {
  var is_open = false

  <button class="ghost" on.click={@is_open = true}>
    if offer.answer is :confirmed { "Call it off" } else { "Not that day" }
  </button>
  if @is_open {
    <DeclineDialog building={building} offer={offer} on.close={@is_open = false}/>
  }
}

view DeclineDialog(building: Summary, offer: Offer, on.close) {
  live decision = calls.deciding_on(building.plan)

  <dialog.Dialog aria-label="Decline the tanker" on.close={on.close()}>
    <form
      key={building.id}
      on.submit={
        await Server.proposals.decline(@decision.seen, form)
        on.close()
      }
    >
      <hgroup>
        <h2>"No tanker on {words.day(offer.terms.day, building.today)}?"</h2>
        <p>{building.details.name}</p>
      </hgroup>
      <Field
        label="Note for the dispatcher"
        hint="Say which day would suit you better."
        name="reason"
        autocomplete="off"
        autofocus
      />
      <footer>
        <button type="button" on.click={on.close()}>"Go back"</button>
        <button class="danger">"Decline it"</button>
      </footer>
    </form>
  </dialog.Dialog>
}
