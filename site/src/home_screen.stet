// The first screen. A caretaker gets a card for each of their buildings, and a dispatcher the
// board.
import icons { Icon }
import extra/data_table { Query }
import ../../share/words
import ../../src/account
import ../../src/buildings
import ../../src/summary { Summary }
import ./board { Board }
import ./entry_forms { AddReadingButton }
import ./layout { Shell }
import ./proposal_panel { ProposalPanel }
import ./tank { Forecast, StageBadge }

// The board's search, filters and order are in the address, so Back returns to them.
view Home(
  edit search: Text = "",
  edit filter: Text = "",
  edit sort: Text = "",
  edit page: Int = 1,
  edit page_size: Int = 25,
) at "/" in Shell {
  live list = await Server.buildings.list()
  live is_dispatcher = await Server.account.is_dispatcher()
  live query = Query {
    search: @search,
    filter: @filter,
    sort: @sort,
    page: @page,
    page_size: @page_size,
  }

  if @is_dispatcher {
    <Board
      list={@list}
      query={@query}
      on.query={(@search, @filter, @sort, @page, @page_size) = value.parts()}
    />
  } else {
    <OwnBuildings list={@list}/>
  }
}

view OwnBuildings(list: List<Summary>) {
  <header>
    <h1>"Your buildings"</h1>
    <a class="button" class.primary={list.is_empty()} href="/new-building">
      <Icon name={icons.plus}/>"Add a building"
    </a>
  </header>
  if list.is_empty() {
    <div class="empty">
      <Icon name={icons.building_2}/>
      <h2>"Start with your building"</h2>
      <p>
        "Enter the size of its tank, and then two readings. We'll work out when there's room for a tanker."
      </p>
    </div>
  }
  <div class="building-cards">
    for building in list { <BuildingCard building={building}/> }
  </div>
}

view BuildingCard(building: Summary) {
  live details = building.details

  <article class="card building-card">
    <header class="row">
      <hgroup>
        <h2><a href="/buildings/{building.id}">{@details.name}</a></h2>
        <p>
          "{@details.area} · {words.litres(@details.tank)} tank · {words.litres(@details.load)} load"
        </p>
      </hgroup>
      <StageBadge stage={building.stage}/>
    </header>
    <Forecast building={building}/>
    <ProposalPanel building={building}/>
    <footer class="row">
      <AddReadingButton building={building}/>
      <a class="button ghost end" href="/buildings/{building.id}">
        "Details"<Icon name={icons.arrow_right}/>
      </a>
    </footer>
  </article>
}
