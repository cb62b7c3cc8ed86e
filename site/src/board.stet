// The officer's view of the drill that's under way, with every assembly point merged into it.
import locale
import router
import widgets/dialog
import ../../share/occupant { Occupant }
import ../../share/tally { Tally }
import ../../src/drills
import ../../src/roll { Roll }
import ./drill_parts { DrillBanner, Stations, Totals }
import ./floor_plan { FloorPlan }
import ./list_alone { ListAlone, list_alone_text }

pub view Board(roll: Roll) {
  live tally = Tally.of(roll.people)

  <title>"Drill {roll.number}: {@tally.unaccounted} unaccounted for"</title>
  <main class="flow">
    <DrillBanner roll={roll}>
      <button class="finish" disabled={ask_to_end.running} on.click={ask_to_end(roll)}>
        "End the drill"
      </button>
    </DrillBanner>
    <Totals tally={@tally}/>
    <ListAlone people={roll.people}/>
    for person in roll.people if person.may_have_gone_back_in() {
      <p class="alert danger" role="status">
        "{person.label()} was seen, but has since been said to be inside. Ask a warden to look again."
      </p>
    }
    <Stations roll={roll}/>
    <FloorPlan roll={roll}/>
  </main>
}

// This keeps the roll as it was at the press, so the server learns just what the officer was told.
action ask_to_end(roll: Roll) {
  skip if running

  missing = roll.people.filter(it => it.may_be_inside())
  list_alone = list_alone_text(roll.people).map(it => " {it}") else ""
  is_sure = await dialog.confirm(
    "End drill {roll.number}?",
    detail: "{warning(missing, Tally.of(roll.people))}{list_alone} Nobody can be ticked off afterward.",
    accept: "End it",
    decline: "Keep going",
    is_destructive: not missing.is_empty(),
  )

  if not is_sure { return }
  await Server.drills.finish(roll.number, missing.map(it => it.id))
  router.push("/reports/{roll.number}")
}

fn warning(missing: [Occupant], tally: Tally) -> Text {
  match missing.size {
    0 if tally.reported == 0 => "Everyone has been seen."
    0 => "Everyone is accounted for, but {tally.reported} only by hearsay."
    1..=5 => "{locale.list(missing.map(it => it.label()))} may still be inside."
    else => "{missing.size} people may still be inside."
  }
}
