// The run sheet, which a dispatcher can print for the drivers.
import icons { Icon }
import time
import ../../share/tankers { Tanker }
import ../../share/words
import ../../src/runs
import ../../src/summary { Summary }
import ./contact { Contact }
import ./entry_forms { RecordDeliveryButton }
import ./layout { Shell }
import ./tanker_words { turn_of }
import ./trouble_note { TroubleNote }

view RunSheet() at "/runs" in Shell {
  live planned = await Server.runs.planned()

  // A day that has passed stays here until its tankers are recorded, moved or withdrawn.
  live days = Set.of(@planned.flat_map(it => it.schedule.stops()).map(it => it.proposal.terms.day))
    .keys()
    .sorted()

  <title>"Run sheet"</title>
  <header>
    <hgroup>
      <h1>"Run sheet"</h1><p>"Each tanker stays here until its delivery is recorded."</p>
    </hgroup>
    <button class="screen-only" on.click={Window.print()}>
      <Icon name={icons.printer}/>"Print"
    </button>
  </header>
  if @planned.first() is some(first) {
    for day in @days key day {
      <RunCard day={day} today={first.today} buildings={@planned}/>
    }
  } else {
    <div class="empty">
      <Icon name={icons.truck}/>
      <h2>"No tankers are planned"</h2>
      <a href="/">"See which buildings need one"</a>
    </div>
  }
}

view RunCard(day: time.Date, today: time.Date, buildings: List<Summary>) {
  live proposals = buildings.flat_map(it => it.schedule.stops_on(day)).map(it => it.proposal)
  live total = @proposals.sum(it => Int(it.terms.litres))
  live confirmed = @proposals.filter(it => it.answer is :confirmed).sum(it => Int(it.terms.litres))

  <section class="card run">
    <header>
      <h2>{words.day(day, today)}</h2>
      <p class="run-total">
        "{@proposals.size.with_noun("tanker", "tankers")} · {words.number(@confirmed)} of {words.litres(@total)} confirmed"
      </p>
    </header>
    for building in buildings {
      for tanker in building.schedule.stops_on(day) key tanker.proposal.id {
        <StopRow building={building} tanker={tanker}/>
      }
    }
  </section>
}

view StopRow(building: Summary, tanker: Tanker) {
  <div class="stop">
    <div class="amount">
      <strong>{words.litres(tanker.proposal.terms.litres)}</strong>
      if tanker.best_hours(building.today) is some(hours) { <small>{hours}</small> }
    </div>
    <div class="place">
      <div class="row">
        <a class="name" href="/buildings/{building.id}">
          "{building.details.name}{turn_of(building, tanker.proposal)}"
        </a>
        if tanker.proposal.answer is :confirmed {
          <span class="badge success">"Confirmed"</span>
        } else {
          <span class="badge tanker">"Not confirmed"</span>
        }
      </div>
      <ul class="facts"><Contact building={building}/></ul>
      <TroubleNote tanker={tanker} today={building.today}/>
    </div>
    <div class="screen-only">
      <RecordDeliveryButton building={building} stop={tanker.proposal}/>
    </div>
  </div>
}
