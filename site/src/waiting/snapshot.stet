// What a warden has in view, and which "Here" buttons a change to that has disturbed.

// In whole pixels, from the window's top left corner.
pub data Area { left: Int, top: Int, right: Int, bottom: Int }

// Its `top` is from the top of the page, so scrolling changes none of these.
pub data ListLayout { top: Int, width: Int, height: Int }

pub data Snapshot {
  buttons: Map<Text, Area>,  // those in the window, by person
  covers: List<Area>,        // whatever floats over a part of the list
  is_all_covered: Bool,      // by a dialog, or because the page is hidden
  search: Text,
  scrolled: Int,
  layout: ListLayout,
}

// What comes before a list's first snapshot. It counts as all covered, since something else was in
// the list's place, so every button waits when the list appears.
pub const nothing_shown = Snapshot {
  buttons: Map(),
  covers: [],
  is_all_covered: true,
  search: "",
  scrolled: 0,
  layout: ListLayout { top: 0, width: 0, height: 0 },
}

fn Area.overlaps(self, other: Area) -> Bool {
  max(@left, other.left) < min(@right, other.right)
    and max(@top, other.top) < min(@bottom, other.bottom)
}

fn Area.contains(self, other: Area) -> Bool {
  @left <= other.left and other.right <= @right and @top <= other.top and other.bottom <= @bottom
}

// A button gives a little while it's pressed, and a place may be rounded either way.
fn Area.is_at(self, other: Area) -> Bool {
  (@left - other.left).abs() <= 2 and (@top - other.top).abs() <= 2
}

// Whose button has appeared, been uncovered or moved, other than by the warden's own scrolling or
// searching.
pub fn disturbed(before: Snapshot, after: Snapshot) -> List<Text> {
  // The page only scrolls by itself when the list shifts or changes its length.
  has_scrolled = before.scrolled != after.scrolled and before.layout == after.layout
  is_own_doing = has_scrolled or before.search != after.search
  lifted = before.covers.filter(cover => not after.covers.any(it => it.contains(cover)))
  after.buttons
    .filter((id, area) => {
      was_there = before.buttons.get(id) is some(earlier) and earlier.is_at(area)
      lifted.any(it => it.overlaps(area)) or not (was_there or is_own_doing)
    })
    .keys()
}
