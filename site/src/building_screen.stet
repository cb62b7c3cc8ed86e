// Where an officer describes the building.
import icons { Icon }
import ../../src/points { Point }
import ./layout { Field, Shell }

view BuildingScreen() at "/building" in Shell {
  live all_points = await Server.points.list()

  <title>"Building"</title>
  <main class="flow">
    <hgroup>
      <h1>"Building"</h1>
      <p>"Changes here apply from the next drill that starts."</p>
    </hgroup>
    <div class="columns">
      <PointList all_points={@all_points}/>
    </div>
  </main>
}

view PointList(all_points: [Point]) {
  <section class="card stack">
    <h2>"Assembly points"</h2>
    if all_points.is_empty() {
      <p class="empty">"Add each place where people gather when the alarm sounds."</p>
    }
    <ul class="list points" tabindex="-1">
      for point in all_points {
        <li>
          <Icon name={icons.map_pin}/>
          <p>{point.name}</p>
          <button
            class="ghost icon"
            aria-label="Remove {point.name}"
            on.click={await Server.points.remove(point.id)}
          >
            <Icon name={icons.trash}/>
          </button>
        </li>
      }
    </ul>
    <form
      class="row"
      on.submit={
        await Server.points.add(form)
        form.reset()
      }
    >
      <Field label="New assembly point" name="name" required autocomplete="off"/>
      <button>"Add point"</button>
    </form>
  </section>
}
