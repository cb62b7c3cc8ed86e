// The presses of "Here" that a page holds, because it hasn't heard that they were saved.
import uuid { Uuid }
import ../../share/occupant { Heard, Occupant, Sighting }
import ../../share/texts { PlaceName }

// What the screen had at the press. It's sent just like this every time.
pub data Press {
  id: Uuid,
  number: Int,
  person_id: Text,
  name: Text,
  point: PlaceName,
  heard: Heard,
  is_replacement: Bool,
}

pub type Stage = sending | unsent | sending_again
pub data Held { press: Press, stage: Stage }

// The drill's number and the person's id.
pub type Row = (Int, Text)

pub fn Press.row(self) -> Row { (@number, @person_id) }

// The server goes by the same rule when the press is sent.
fn Press.is_saved_as(self, tick: Sighting) -> Bool {
  says_the_same =
    tick.stamp.is_mine and tick.stands() and tick.point == @point and tick.heard == @heard
  tick.press_id == @id or (@is_replacement and says_the_same)
}

pub type Presses { pub readonly by_row: Map<Row, Held> = Map() }
  claim every row, held in @by_row { row == (held.press.number, held.press.person_id) }

pub fn Presses.new() -> Presses { Presses {} }

pub fn Presses.holds(self, press: Press) -> Bool { @by_row.get(press.row())?.press.id == press.id }

pub fn Presses.at(self, stage: Stage) -> List<Press> {
  claim every _, held in @by_row { held.stage != stage or result.has(held.press) }
  claim result.size == @by_row.values().count(it => it.stage == stage)

  @by_row.values().filter(it => it.stage == stage).map(it => it.press)
}

// Those that this roll shows were saved, though no reply may have come.
pub fn Presses.saved_in(self, number: Int, people: [Occupant]) -> List<Press> {
  people.filter_map(person => {
    press = (try @by_row.get((number, person.id))).press
    if person.sightings.any(it => press.is_saved_as(it)) { press } else { none }
  })
}

// This replaces any earlier press for that person in that drill.
pub fn Presses.add(edit self, press: Press) {
  claim @by_row.get((press.number, press.person_id)) == Held { press, stage: :sending }
  claim every row, held in old @by_row {
    row == (press.number, press.person_id) or @by_row.get(row) == held
  }

  @by_row[press.row()] = Held { press, stage: :sending }
}

// A press that has been replaced or forgotten stays gone.
pub fn Presses.move(edit self, press: Press, stage: Stage) {
  claim @by_row.size == old @by_row.size
  claim every row, held in old @by_row { @by_row.get(row)?.press == held.press }

  if edit @by_row.get(press.row()) is some(held) and held.press.id == press.id {
    held.stage = stage
  }
}

pub fn Presses.forget(edit self, press: Press) {
  claim not @holds(press)
  claim every row, held in old @by_row { held.press.id == press.id or @by_row.get(row) == held }

  if @holds(press) { _ = @by_row.swap_remove(press.row()) }
}
