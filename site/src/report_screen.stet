// One finished drill.
import browser
import icons { Icon }
import locale
import ../../share/tally { Tally }
import ../../src/reports
import ./drill_parts { Stations, Totals }
import ./floor_plan { FloorPlan }
import ./floor_times { FloorTimes }
import ./hearsay_review { HearsayReview }
import ./layout { Shell }
import ./list_alone { ListAlone }
import ./printing { print_every_row }
import ./roll_sheet { roll_sheet }
import ./stopwatch { stopwatch }

view ReportScreen(number: Int) at "/reports/{number}" in Shell {
  live roll = await Server.reports.one(number)

  <title>"Drill {number}: report"</title>
  <main class="flow report">
    <header>
      <hgroup>
        <h1>
          "Drill {number}"
          if not @roll.scenario.is_blank() { ": {@roll.scenario}" }
        </h1>
        <p>
          "{locale.date_time(@roll.started_at)} · started by {@roll.started_by}"
          if @roll.lasted is some(lasted) { " · ended after {stopwatch(lasted)}" }
        </p>
      </hgroup>
      <button class="ghost screen-only" on.click={print_every_row()}>
        <Icon name={icons.printer}/>"Print"
      </button>
      <button
        class="ghost screen-only"
        on.click={Files.download(File([roll_sheet(@roll.people)], "drill-{number}.csv"))}
      >
        <Icon name={icons.download}/>"Download CSV"
      </button>
    </header>
    <Totals tally={Tally.of(@roll.people)}/>
    <ListAlone people={@roll.people}/>
    <FloorTimes people={@roll.people}/>
    <HearsayReview roll={@roll}/>
    <section>
      <h2>"The roll as it ended"</h2>
      <Stations roll={@roll}/>
      <FloorPlan roll={@roll}/>
    </section>
  </main>
}
