// The run sheet, which a dispatcher can print for the drivers.
import icons { Icon }
import ../../share/words
import ../../src/runs { Run, Stop }
import ./contact { Contact }
import ./entry_forms { RecordDeliveryButton }
import ./layout { Shell }
import ./proposal_panel { TroubleNote }
import ./tank { best_hours }

view RunSheet() at "/runs" in Shell {
  live planned = await Server.runs.planned()

  <title>"Run sheet"</title>
  <header>
    <hgroup>
      <h1>"Run sheet"</h1><p>"Each tanker stays here until its delivery is recorded."</p>
    </hgroup>
    <button class="screen-only" on.click={Window.print()}>
      <Icon name={icons.printer}/>"Print"
    </button>
  </header>
  if @planned.is_empty() {
    <div class="empty">
      <Icon name={icons.truck}/>
      <h2>"No tankers are planned"</h2>
      <a href="/">"See which buildings need one"</a>
    </div>
  }
  for run in @planned { <RunCard run={run}/> }
}

view RunCard(run: Run) {
  live total = run.stops.sum(it => Int(it.offer.terms.litres))
  live confirmed =
    run.stops.filter(it => it.offer.answer is :confirmed).sum(it => Int(it.offer.terms.litres))

  <section class="card run">
    <header>
      <h2>{words.day(run.day, run.today)}</h2>
      <p class="run-total">
        "{run.stops.size.with_noun("tanker", "tankers")} · {words.number(@confirmed)} of {words.litres(@total)} confirmed"
      </p>
    </header>
    for stop in run.stops key stop.building.id { <StopRow stop={stop}/> }
  </section>
}

view StopRow(stop: Stop) {
  live building = stop.building
  live terms = stop.offer.terms

  <div class="stop">
    <div class="amount">
      <strong>{words.litres(@terms.litres)}</strong>
      if best_hours(@building, @terms.day) is some(hours) { <small>{hours}</small> }
    </div>
    <div class="place">
      <div class="row">
        <a class="name" href="/buildings/{@building.id}">{@building.details.name}</a>
        if stop.offer.answer is :confirmed {
          <span class="badge success">"Confirmed"</span>
        } else {
          <span class="badge tanker">"Not confirmed"</span>
        }
      </div>
      <ul class="facts"><Contact building={@building}/></ul>
      if @building.trouble is some(trouble) { <TroubleNote trouble={trouble}/> }
    </div>
    <div class="screen-only"><RecordDeliveryButton building={@building}/></div>
  </div>
}
