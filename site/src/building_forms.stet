// The screens on which a caretaker describes a building.
import editing { Draft }
import router
import ../../src/buildings { Details }
import ./form_fields { Field }
import ./layout { Shell }

view NewBuilding() at "/new-building" in Shell {
  var draft = Draft<Details>.blank()

  <title>"Add a building"</title>
  <form
    class="card form-page"
    edits={edit @draft}
    key="new"
    on.submit={
      id = await Server.buildings.add(form)
      router.replace("/buildings/{id}")
    }
  >
    <h1>"Add a building"</h1>
    <DetailFields details={edit @draft}/>
    <footer>
      <button type="button" on.click={router.push("/")}>"Cancel"</button>
      <button class="primary">"Add building"</button>
    </footer>
  </form>
}

view EditBuilding(id: Text) at "/buildings/{id}/edit" in Shell {
  live building = await Server.buildings.one(id)
  var draft = Draft.of(@building.details)

  <title>"Edit {@building.details.name}"</title>
  <form
    class="card form-page"
    edits={edit @draft}
    key={id}
    on.submit={
      await Server.buildings.update(id, form)
      router.push("/buildings/{id}")
    }
  >
    <h1>"Edit {@building.details.name}"</h1>
    <DetailFields details={edit @draft}/>
    <footer>
      <button type="button" on.click={router.push("/buildings/{id}")}>"Cancel"</button>
      <button class="primary">"Save"</button>
    </footer>
  </form>
}

view DetailFields(edit details: Draft<Details>) {
  <div class="pair">
    <Field label="Building name" value={edit @details.name} required autofocus/>
    <Field label="Area" hint="Such as Velachery or T. Nagar." value={edit @details.area} required/>
  </div>
  <Field
    label="Address"
    hint="Add a landmark or a gate, if it helps the driver."
    value={edit @details.address}
    required
  />
  <Field
    label="Phone"
    hint="The dispatcher and the driver call this number."
    type="tel"
    autocomplete="tel"
    value={edit @details.phone}
    required
  />
  <div class="pair">
    <Field
      label="Tank size in litres"
      hint="What the storage tank holds when it's full."
      inputmode="numeric"
      value={edit @details.tank}
      required
    />
    <Field
      label="Full load in litres"
      hint="Most tankers carry 6000, 9000 or 12000."
      inputmode="numeric"
      value={edit @details.load}
      required
    />
  </div>
}
