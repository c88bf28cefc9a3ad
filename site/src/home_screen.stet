// A caretaker's first screen, with a card for each of their buildings.
import icons { Icon }
import ../../share/words
import ../../src/buildings
import ../../src/summary { Summary }
import ./entry_forms { AddReadingButton }
import ./layout { Shell }
import ./proposal_panel { ProposalPanel }
import ./tank { Forecast, StageBadge }

view Home() at "/" in Shell {
  live list = await Server.buildings.list()

  <OwnBuildings list={@list}/>
}

view OwnBuildings(list: List<Summary>) {
  <header>
    <h1>"Your buildings"</h1>
    <a class="button" class.primary={list.is_empty()} href="/new-building">
      <Icon name={icons.plus}/>"Add a building"
    </a>
  </header>
  if list.is_empty() {
    <div class="empty">
      <Icon name={icons.building_2}/>
      <h2>"Start with your building"</h2>
      <p>
        "Enter the size of its tank, and then two readings. We'll work out when there's room for a tanker."
      </p>
    </div>
  }
  <div class="building-cards">
    for building in list { <BuildingCard building={building}/> }
  </div>
}

view BuildingCard(building: Summary) {
  live details = building.details

  <article class="card building-card">
    <header class="row">
      <hgroup>
        <h2><a href="/buildings/{building.id}">{@details.name}</a></h2>
        <p>
          "{@details.area} · {words.litres(@details.tank)} tank · {words.litres(@details.load)} load"
        </p>
      </hgroup>
      <StageBadge stage={building.stage}/>
    </header>
    <Forecast building={building}/>
    <ProposalPanel building={building}/>
    <footer class="row">
      <AddReadingButton building={building}/>
      <a class="button ghost end" href="/buildings/{building.id}">
        "Details"<Icon name={icons.arrow_right}/>
      </a>
    </footer>
  </article>
}
