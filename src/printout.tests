// A report on paper.
import test_tabs { BrowserTab, css }
import server/scenarios { TestClient, wait }
import ../share/story { Story }
import ./hearsay
import ./main { play }
import ./points
import ./sightings
import ./staff_import
import ./helpers/accounts { signed_in }
import ./helpers/offices { add_floor, hire, numbered, numbered_name }
import ./helpers/roll_calls { current_roll, hear, occupant, see }
import ./helpers/running_drills { end_drill, start_drill }

with scenarios, test_tabs

fn print_report(officer: TestClient) -> BrowserTab {
  tab = officer.open_tab("/reports")
  tab.click("Drill 1")
  tab.set_printing(true)
  tab
}

fn floor_rows(paper: BrowserTab) -> List<Text> {
  paper.texts(css(".floor-times td:first-child strong"))
}

// An empty table has a single cell, which says so.
fn hearsay_rows(paper: BrowserTab) -> List<Text> {
  paper.texts(css(".hearsay-review td:not(:only-child) strong"))
}

// Starts a drill in which all 32 of the sample are said to be at home, though two of them are seen.
fn quiet_day() -> TestClient {
  officer = signed_in("admin")
  officer.send(Server.staff_import.load_sample())
  start_drill(officer)
  officer.send(Server.sightings.take_post(1, "North car park"))
  for person in current_roll(officer).people {
    officer.send(Server.hearsay.record(1, person.id, Story {
      whereabouts: :at_home,
      source: "Cal",
    }))
  }

  for name in ["Amara Okafor", "Anders Holm"] { see(officer, name) }
  officer
}

test "a printout has all 32 rows of hearsay, and no paging controls" {
  play(() => {
    officer = quiet_day()
    end_drill(officer)
    paper = print_report(officer)
    names = hearsay_rows(paper)
    expect paper.is_visible("2 wrong · 30 unchecked · 0 right")
    expect names.size == 32
    expect names.filter(it => it.starts_with("Sam Taylor"))
      == ["Sam Taylor (Support · First floor)", "Sam Taylor (Engineering · Second floor)"]
    expect names[..2] == ["Amara Okafor", "Anders Holm"] and names.last() == "Zoë Laurent"
    expect paper.texts(css("main nav, main select")).is_empty()

    paper.set_printing(false)
    paper.click("Next page")
    expect hearsay_rows(paper) == names[25..]
    expect paper.texts(css("main nav, main select")).size == 2
    paper.set_printing(true)
    expect hearsay_rows(paper) == names
  })
}

test "a printout leaves out only the hearsay that was taken back" {
  play(() => {
    officer = quiet_day()
    zoe = occupant(officer, "Zoë Laurent")
    officer.send(Server.hearsay.withdraw(1, zoe.id, zoe.hearsay[0].id))
    end_drill(officer)
    paper = print_report(officer)
    names = hearsay_rows(paper)
    expect paper.is_visible("2 wrong · 29 unchecked · 0 right")
    expect names.size == 31 and names.last() == "Yuki Mori"
    expect paper.has_text(css(".floor-times tr", showing: "Second floor"), "Never: 1 missing")
  })
}

// Starts a drill in a building that has one person on each floor, who is named after its level.
fn tower(floor_count: Int) -> TestClient {
  officer = signed_in("admin")
  officer.send(Server.points.add("Green"))
  for level in 0..floor_count {
    _ = hire(officer, numbered_name(level), add_floor(officer, "Floor {level}", level))
  }

  start_drill(officer)
  officer.send(Server.sightings.take_post(1, "Green"))
  officer
}

test "a printout has the times of all 30 floors" {
  play(() => {
    officer = tower(30)
    for level in 1..30 { see(officer, numbered_name(level)) }
    end_drill(officer)
    paper = print_report(officer)
    expect floor_rows(paper) == List.filled_by(30, i => "Floor {29 - i}")
    expect paper.has_text(css(".floor-times tr", showing: "Floor 0"), "Never: 1 missing")
  })
}

test "a printout names all 30 people who are in doubt, and marks each floor" {
  play(() => {
    officer = tower(30)
    for level in 0..30 {
      see(officer, numbered_name(level))
      hear(officer, numbered_name(level), :inside)
    }

    end_drill(officer)
    paper = print_report(officer)
    expect paper.texts(css(".doubts strong")) == numbered(30)
    expect paper.texts(css(".floor-times td")).count(it => it.ends_with("(in doubt)")) == 30
  })
}

type FloorCount = Int where 1 <= it <= 60
type StoryCount = Int where 0 <= it <= 3

// How the officer has left the screen when they print.
data Screen { is_sorted: Bool, is_on_next_page: Bool, is_narrow: Bool, has_record_open: Bool }

fn Screen.arrange(self, tab: BrowserTab) {
  if @is_sorted {
    for heading in ["Last arrival", "About", "About"] { tab.click(css("th button", text: heading)) }
  }

  for section in [".floor-times", ".hearsay-review"] {
    next = css("{section} [aria-label='Next page']")
    if @is_on_next_page and tab.is_visible(next) { tab.click(next) }
  }

  if @is_narrow { tab.resize(390, 800) }
  if @has_record_open { tab.click(css(".person", showing: numbered_name(0))) }
}

// People come out from the ground up. Each story has its own number as its note.
fn check_printout(floor_count: FloorCount, stories_each: StoryCount, screen: Screen) {
  officer = tower(floor_count)
  story_count = floor_count * stories_each
  notes = List.filled_by(story_count, i => i.zero_pad(3))
  for level, person in current_roll(officer).people.sorted_by(it => it.floor.level) {
    for note in notes[level * stories_each..(level + 1) * stories_each] {
      story = Story { whereabouts: :at_home, source: "Cal", note }
      officer.send(Server.hearsay.record(1, person.id, story))
    }

    wait(1s)
    officer.send(Server.sightings.tick(1, person.id, "Green", person.heard()))
  }

  end_drill(officer)
  tab = officer.open_tab("/reports/1")
  screen.arrange(tab)
  before = tab.screen()
  tab.set_printing(true)

  var floors: List<Text> = List.filled_by(floor_count, level => "Floor {level}")
  var subjects = List.filled_by(story_count, i => numbered_name(i / stories_each))
  if screen.is_sorted { subjects.reverse() } else { floors.reverse() }
  expect floor_rows(tab) == floors
  expect hearsay_rows(tab) == subjects
  expect tab.texts(css(".hearsay-review q")).sorted() == notes
  expect tab.texts(css(".person .name")) == numbered(floor_count).reversed()

  // A dialog would be printed over every sheet.
  expect tab.texts(css("main nav, main select, dialog")).is_empty()

  tab.set_printing(false)
  expect tab.screen() == before
}

test "a printout has each floor, story and person once, in the order chosen on the screen" (
  floor_count: FloorCount,
  stories_each: StoryCount,
  screen: Screen,
) {
  set_time_limit(120s)
  play(() => check_printout(floor_count, stories_each, screen))
}

test "a long report is printed whole from a phone, sorted, and with someone's record open" {
  set_time_limit(120s)
  screen = Screen { is_sorted: true, is_on_next_page: true, is_narrow: true, has_record_open: true }
  play(() => check_printout(60, 3, screen))
}

test "the longest names and notes stay on the sheet, and in their own cells" {
  play(() => {
    officer = signed_in("admin")
    (place, name) = ("w".repeat(60), "w".repeat(100))
    officer.send(Server.points.add(place))
    _ = hire(officer, name, add_floor(officer, place, 0))
    start_drill(officer)
    officer.send(Server.sightings.take_post(1, place))
    story = Story { whereabouts: :at_point(place), source: name, note: "w".repeat(300) }
    officer.send(Server.hearsay.record(1, occupant(officer, name).id, story))
    if each(false, true) { see(officer, name) }
    if each(false, true) { hear(officer, name, :inside) }
    end_drill(officer)

    paper = print_report(officer)
    paper.resize(718, 1047)  // A4, inside its margins
    expect not paper.overflows_horizontally(css("html, main, td, .doubts, .group, .storey header"))
  })
}
