import ./texts { PlaceName }

// The ground is level 0, and a basement is below that.
pub type Level = Int where -99 <= it <= 999, "Enter a level from -99 to 999."

// Each drill and its roll are saved with copies of this, so their data needs these fields to stay.
pub data Floor { name: PlaceName, level: Level }

// Sorting by this puts the top floor first, as in the building itself.
pub fn Floor.from_the_top(self) -> (Int, Text) { (-@level, @name) }
