// What's saved about a drill. It has its own copy of the building and of each person's details, so
// that it reads the same after they've changed.
import uuid { Uuid }
import server/private_rows { Private }
import server/store
import ../share/floor { Floor }
import ../share/occupant { Heard }
import ../share/story { Reason }
import ../share/tally { Tally }
import ../share/texts { Department, PersonName, PlaceName, Scenario }

pub data Drill {
  scenario: Scenario,
  started_at: Moment,
  started_by: Text,
  floors: List<Floor>,
  points: List<PlaceName>,
  ending: Ending? = none,
}

// The tally is kept so that listing past drills doesn't have to read all of their rolls.
pub data Ending { at: Moment, tally: Tally }

pub data DrillIndexes { stage: store.Index<Text> }

pub const running = "running"

pub DrillIndexes is store.Indexes<Int, Drill> {
  fn add_keys(edit self, _number: Int, drill: Drill) {
    if drill.ending is none { @stage.add(running) }
  }
}

// Someone's place on a drill's roll. It has their floor itself, where a `SavedEmployee` has its id.
pub data Listing {
  name: PersonName,
  department: Department,
  floor: Floor,
  is_visitor: Bool = false,
  away_reason: Private<Reason>? = none,  // What the away list said at the alarm.
}

// One warden's word about one person. The content is a Tick for a sighting, and the story for
// hearsay.
pub data Statement<T: Owned> { warden_id: Text, at: Moment, content: T, withdrawn_by: Text? = none }

// `heard` is what had reached the warden's screen when they pressed, and `press_id` is what
// that screen called the press.
pub data Tick { point: PlaceName, heard: Heard?, press_id: Uuid? = none }

// At first only the point was saved, and those are the ticks that have no `heard`.
pub Tick is store.Row {
  version = 2
  fn upgrade(take point: PlaceName) -> Tick { Tick { point, heard: none } }
}

// The drill's number, the person's id and the statement's own, so that none can replace another.
pub type StatementKey = (Int, Text, Text)

// What an officer found out about a piece of hearsay, after its drill.
pub data FollowUp { officer_id: Text, was_right: Bool }
