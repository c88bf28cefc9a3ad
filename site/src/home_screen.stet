// A caretaker's first screen, with a card for each of their buildings.
import icons { Icon }
import ../../share/words
import ../../src/buildings
import ./layout { Shell }

view Home() at "/" in Shell {
  live mine = await Server.buildings.mine()

  <header>
    <h1>"Your buildings"</h1>
    <a class="button" href="/new-building"><Icon name={icons.plus}/>"Add a building"</a>
  </header>
  if @mine.is_empty() { <p class="empty">"You haven't added a building yet."</p> }
  for building in @mine {
    <article class="card">
      <h2>{building.details.name}</h2>
      <p>"{building.details.area} · {words.litres(building.details.tank)} tank"</p>
    </article>
  }
}
