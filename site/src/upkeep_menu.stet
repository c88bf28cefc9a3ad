// The menu on a building's screen, for what's seldom done.
import calls
import icons { Icon }
import router
import text_search
import widgets/combobox
import widgets/dialog
import widgets/menus
import ../../src/people
import ../../src/summary { Summary }
import ../../src/upkeep { Tenure }
import ./form_fields { FormIdField }

pub view UpkeepMenu(building: Summary) {
  var is_handing_over = false
  live is_paused = building.stage is :paused
  live decision = calls.deciding_on(building.details)

  action remove() {
    skip if running

    question = "Remove {building.details.name} and its readings?"
    if await dialog.confirm(question, accept: "Remove it", is_destructive: true) {
      await Server.upkeep.remove(building.id, @decision.seen)
      router.replace("/")
    }
  }

  <menus.Menu class="icon" aria-label="More">
    view label() { <Icon name={icons.ellipsis}/> }
    <menus.MenuItem on.click={Server.upkeep.set_paused(building.id, not @is_paused)}>
      if @is_paused { "Resume deliveries" } else { "Pause deliveries" }
    </menus.MenuItem>
    if building.allowed.has(:dispatch) {
      <menus.MenuItem on.click={@is_handing_over = true}>"Change the caretaker"</menus.MenuItem>
    }
    if building.allowed.has(:look_after) {
      <menus.MenuItem on.click={remove()}>"Remove this building"</menus.MenuItem>
    }
  </menus.Menu>
  if @is_handing_over {
    <HandOverDialog building={building} on.close={@is_handing_over = false}/>
  }
}

view HandOverDialog(building: Summary, on.close) {
  var typed = ""
  live decision =
    calls.deciding_on(Tenure { building_id: building.id, caretaker_id: building.caretaker_id })
  live everyone = Server.people.list()
  live options = @everyone.map(all => successors(all, building.caretaker_id, @typed))

  <dialog.Dialog aria-label="Hand over the building" on.close={on.close()}>
    <form
      key={building.id}
      on.submit={
        await Server.upkeep.hand_over(@decision.seen, form)
        on.close()
      }
    >
      <FormIdField/>
      <hgroup>
        <h2>"Who looks after {building.details.name} now?"</h2>
        <p>"{building.caretaker} will no longer see it. Its records stay with it."</p>
      </hgroup>
      <div class="field">
        <label for="successor">"New caretaker"</label>
        <combobox.SearchableSelect
          id="successor"
          name="successor_id"
          options={@options}
          on.search={@typed = value}
          placeholder="Type a name"
          required
        />
        <small class="muted">"If they have no account, invite them from People first."</small>
      </div>
      <footer>
        <button type="button" on.click={on.close()}>"Cancel"</button>
        <button class="primary">"Hand it over"</button>
      </footer>
    </form>
  </dialog.Dialog>
}

// Each label has an email address, since anyone can join under any name.
fn successors(everyone: [people.Person], current_id: Str, typed: Str) -> List<combobox.Option> {
  others =
    everyone.filter(it => it.role is :caretaker and not it.is_disabled and it.id != current_id)
  options = others.map(it => combobox.Option { value: it.id, label: "{it.name} ({it.email})" })
  options.filter(it => text_search.contains(it.label, typed))
}
