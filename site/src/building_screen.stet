// Where an officer describes the building.
import editing { Draft }
import icons { Icon }
import widgets/dialog { Dialog }
import ../../src/floors { ListedFloor }
import ../../src/points { Point }
import ../../src/staff_import
import ./form_parts { Field, FormButtons }
import ./layout { Shell }

view BuildingScreen() at "/building" in Shell {
  live all_floors = await Server.floors.list()
  live all_points = await Server.points.list()

  <title>"Building"</title>
  <main class="flow">
    <header>
      <hgroup>
        <h1>"Building"</h1>
        <p>"Changes here apply from the next drill that starts."</p>
      </hgroup>
      if @all_floors.is_empty() and @all_points.is_empty() {
        <button on.click={await Server.staff_import.load_sample()}>"Load a sample building"</button>
      }
    </header>
    <div class="columns">
      <FloorList all_floors={@all_floors}/>
      <PointList all_points={@all_points}/>
    </div>
  </main>
}

view FloorList(all_floors: [ListedFloor]) {
  <section class="card stack">
    <h2>"Floors"</h2>
    if all_floors.is_empty() {
      <p class="empty">"Add each floor that people work on. The ground is level 0."</p>
    }
    <ul class="list floors" tabindex="-1">
      for listed in all_floors { <FloorRow listed={listed}/> }
    </ul>
    <form
      class="row"
      on.submit={
        _ = await Server.floors.add(form)
        form.reset()
      }
    >
      <Field label="New floor" name="name" required autocomplete="off"/>
      <Field label="Level" name="level" type="number" required/>
      <button>"Add floor"</button>
    </form>
  </section>
}

view FloorRow(listed: ListedFloor) {
  var is_editing = false

  <li>
    <span class="level">"{listed.floor.level}"</span>
    <p>{listed.floor.name}</p>
    <small class="muted">{listed.headcount.with_noun("person", "people")}</small>
    <button class="ghost icon" aria-label="Edit {listed.floor.name}" on.click={@is_editing = true}>
      <Icon name={icons.pencil}/>
    </button>
    <button
      class="ghost icon"
      aria-label="Remove {listed.floor.name}"
      on.click={await Server.floors.remove(listed.id)}
    >
      <Icon name={icons.trash}/>
    </button>
    if @is_editing {
      <FloorEditor listed={listed} on.close={@is_editing = false}/>
    }
  </li>
}

view FloorEditor(listed: ListedFloor, on.close) {
  var draft = Draft.of(listed.floor)

  <Dialog aria-label={listed.floor.name} on.close={on.close()}>
    <form
      edits={edit @draft}
      key={listed.id}
      on.submit={
        await Server.floors.update(listed.id, form)
        on.close()
      }
    >
      <h2>{listed.floor.name}</h2>
      <Field label="Its name" value={edit @draft.name} required autocomplete="off"/>
      <Field label="Its level" type="number" value={edit @draft.level} required/>
      <FormButtons label="Save" on.cancel={on.close()}/>
    </form>
  </Dialog>
}

view PointList(all_points: [Point]) {
  <section class="card stack">
    <h2>"Assembly points"</h2>
    if all_points.is_empty() {
      <p class="empty">"Add each place where people gather when the alarm sounds."</p>
    }
    <ul class="list points" tabindex="-1">
      for point in all_points {
        <li>
          <Icon name={icons.map_pin}/>
          <p>{point.name}</p>
          <button
            class="ghost icon"
            aria-label="Remove {point.name}"
            on.click={await Server.points.remove(point.id)}
          >
            <Icon name={icons.trash}/>
          </button>
        </li>
      }
    </ul>
    <form
      class="row"
      on.submit={
        await Server.points.add(form)
        form.reset()
      }
    >
      <Field label="New assembly point" name="name" required autocomplete="off"/>
      <button>"Add point"</button>
    </form>
  </section>
}
