// Everything about one building, for its caretaker or a dispatcher.
import icons { Icon }
import ../../share/words
import ../../src/buildings
import ../../src/chart
import ../../src/logbook
import ../../src/summary { Summary }
import ../../src/workings
import ./contact { Contact }
import ./entry_forms { AddReadingButton, RecordDeliveryButton }
import ./layout { Shell }
import ./level_chart { LevelChart }
import ./proposal_panel { ProposalPanel }
import ./record_tables { RecordTabs }
import ./tank { Forecast, StageBadge }
import ./upkeep_menu { UpkeepMenu }

view BuildingScreen(id: Text) at "/buildings/{id}" in Shell {
  live building = await Server.buildings.one(id)
  live lines = await Server.logbook.lines(id)
  live points = await Server.chart.points(id)
  live sums = await Server.workings.sums(id)

  <title>{@building.details.name}</title>
  <Heading building={@building}/>
  <ProposalPanel building={@building}/>
  <section class="card stack" aria-label="Forecast">
    <Forecast building={@building}/>
    if @sums.first_where(it => it.verdict is :unexplained_rise) is some(odd) {
      <p class="alert warning">
        "The reading of {words.moment(odd.span.end.at, @building.today)} is {words.litres(-odd.span.used)} higher than the deliveries explain, so the time before it is left out of daily use. Is a delivery missing, or a reading wrong?"
      </p>
    }
    if @building.outlook is :known(forecast) {
      <LevelChart
        chart={@points}
        window={forecast.window}
        details={@building.details}
        today={@building.today}
      />
    }
  </section>
  <RecordTabs building={@building} lines={@lines} sums={@sums}/>
}

view Heading(building: Summary) {
  live details = building.details

  <header>
    <div class="building-heading">
      <a class="back" href="/"><Icon name={icons.arrow_left}/>"All buildings"</a>
      <div class="row"><h1>{@details.name}</h1><StageBadge stage={building.stage}/></div>
      <ul class="facts">
        <li>
          <Icon name={icons.cylinder}/>
          "{words.litres(@details.tank)} tank · {words.litres(@details.load)} load"
        </li>
        <Contact building={building}/>
      </ul>
    </div>
    if building.allowed.has(:look_after) {
      <a class="button ghost" href="/buildings/{building.id}/edit">
        <Icon name={icons.pencil}/>"Edit"
      </a>
      <AddReadingButton building={building}/>
    }
    if building.allowed.has(:dispatch) { <RecordDeliveryButton building={building}/> }
    <UpkeepMenu building={building}/>
  </header>
}
