// The dialogs for entering a reading and recording a delivery.
import form_state
import icons { Icon }
import time
import widgets/dialog
import widgets/toasts
import ../../share/chennai
import ../../share/tankers { Answer, OpenProposal }
import ../../share/words
import ../../src/deliveries
import ../../src/readings
import ../../src/summary { Summary }
import ./form_fields { Field, FormIdField }
import ./tanker_words { label_for, name_of }
import ./when_fields { WhenFields }

pub view AddReadingButton(building: Summary) {
  var is_open = false

  <button aria-label="Add a reading for {building.details.name}" on.click={@is_open = true}>
    <Icon name={icons.ruler}/>"Add a reading"
  </button>
  if @is_open {
    <ReadingDialog building={building} on.close={@is_open = false}/>
  }
}

// Many tanks have no gauge, so a caretaker can pick how full it looks.
table Mark       | label: Str | quarters: Int {
  empty          | "Empty"    | 0
  quarter        | "¼"        | 1
  half           | "½"        | 2
  three_quarters | "¾"        | 3
  full           | "Full"     | 4
}

view ReadingDialog(building: Summary, on.close) {
  live tank = building.details.tank

  <dialog.Dialog aria-label="Add a reading" on.close={on.close()}>
    // allow(unchecked-edit): It adds a reading, and only suggests today's date.
    <form
      id="reading"
      key={building.id}
      on.submit={
        await Server.readings.add(building.id, form)
        toasts.show("Reading saved.", kind: :success)
        on.close()
      }
    >
      <FormIdField/>
      <hgroup><h2>"How much water is left?"</h2><p>{building.details.name}</p></hgroup>
      <Field
        label="Litres in the tank"
        hint="It holds {words.litres(@tank)}. Type the litres, or pick how full it looks."
        name="litres"
        inputmode="numeric"
        autocomplete="off"
        required
        autofocus
      />
      <div class="marks">
        for mark in Mark.all {
          <button
            type="button"
            on.click={await form_state.enter("reading", "litres", "{@tank * mark.quarters / 4}")}
          >
            {mark.label}
          </button>
        }
      </div>
      <WhenFields
        question="I read it earlier, not just now"
        suggested_day={building.today}
        today={building.today}
      />
      <footer>
        <button type="button" on.click={on.close()}>"Cancel"</button>
        <button class="primary">"Save reading"</button>
      </footer>
    </form>
  </dialog.Dialog>
}

pub view RecordDeliveryButton(building: Summary, stop: OpenProposal? = none) {
  var is_open = false
  live purpose = "Record a delivery to {building.details.name}"

  <button
    aria-label={
      if stop is some(proposal) { label_for(@purpose, building, proposal) } else { @purpose }
    }
    on.click={@is_open = true}
  >
    <Icon name={icons.truck}/>"Record a delivery"
  </button>
  if @is_open {
    <DeliveryDialog key={building.id} building={building} stop={stop} on.close={@is_open = false}/>
  }
}

// A tanker whose day has come is most likely the one that's being recorded.
fn due_tanker(building: Summary) -> OpenProposal? {
  building.schedule.stops().first_where(it => it.proposal.terms.day <= building.today)?.proposal
}

view DeliveryDialog(building: Summary, stop: OpenProposal?, on.close) {
  // This keeps the day that was shown, so that the server can refuse if the tanker has since moved.
  var chosen = if stop is none { due_tanker(building) } else { stop }
  live suggested_day = min(@chosen?.terms.day else building.today, building.today)

  <dialog.Dialog aria-label="Record a delivery" on.close={on.close()}>
    // allow(unchecked-edit): It adds a delivery, and only suggests its load and its day.
    <form
      key={building.id}
      on.submit={
        await Server.deliveries.record(building.id, form)
        toasts.show("Delivery recorded.", kind: :success)
        on.close()
      }
    >
      <FormIdField/>
      <hgroup><h2>"Record a delivery"</h2><p>{building.details.name}</p></hgroup>
      <TankerField building={building} chosen={edit @chosen}/>
      <Field
        label="Litres delivered"
        hint="Count only what went into the tank."
        name="litres"
        inputmode="numeric"
        value={@chosen?.terms.litres else building.details.load}
        required
        autofocus
      />
      <label><input type="checkbox" name="was_dry"/> "The tank was dry"</label>
      // A load that's dated after a reading which already shows it would be counted twice.
      if building.last_reading is some(reading)
          and time.days_between(chennai.day(reading.at), building.today) <= 1 {
        <p class="alert">
          "The tank was read on {words.moment(reading.at, building.today)}. If the tanker came before that, enter its time below."
        </p>
      }
      if @suggested_day < building.today {
        <p class="alert">
          "This tanker was planned for {words.day(@suggested_day, building.today)}. Check the date below, or untick “It finished unloading earlier” if it has only just come."
        </p>
      }
      <WhenFields
        question="It finished unloading earlier, not just now"
        suggested_day={@suggested_day}
        today={building.today}
      />
      <footer>
        <button type="button" on.click={on.close()}>"Cancel"</button>
        <button class="primary">"Save delivery"</button>
      </footer>
    </form>
  </dialog.Dialog>
}

view TankerField(building: Summary, edit chosen: OpenProposal?) {
  live proposals = building.schedule.proposals()

  if @chosen is not none or not @proposals.is_empty() {
    <div class="field">
      <label>
        "Which tanker was this?"
        <select
          data-never-store=""
          value={@chosen.map(option_for) else ""}
          on.change={@chosen = @proposals.first_where(it => option_for(it) == value)}
        >
          if @chosen is some(stale)
              and not @proposals.any(it => option_for(it) == option_for(stale)) {
            <option value={option_for(stale)}>
              "{words.day(stale.terms.day, building.today)}, no longer planned"
            </option>
          }
          for proposal in @proposals {
            <option value={option_for(proposal)}>
              "{name_of(building, proposal)}, {answer_name(proposal.answer)}"
            </option>
          }
          <option value="">"None of them"</option>
        </select>
      </label>
      <small class="muted">
        if @chosen is none {
          "Every planned tanker will stay open."
        } else {
          "Only this one will be closed."
        }
      </small>
    </div>
  }
  if @chosen is some(proposal) {
    <input type="hidden" name="tanker.id" value={proposal.id}/>
    <input type="hidden" name="tanker.day" value="{proposal.terms.day}"/>
  }
}

fn option_for(proposal: OpenProposal) -> Text { "{proposal.id} {proposal.terms.day}" }

table answer_name(answer: Answer) -> Str {
  :awaited     => "not confirmed"
  :confirmed   => "confirmed"
  :declined(_) => "declined"
}
