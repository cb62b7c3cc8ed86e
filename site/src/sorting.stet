// Putting people in the reader's alphabetical order.
import locale
import ../../share/occupant { Occupant }

pub fn by_name(take people: List<Occupant>) -> List<Occupant> {
  locale.sort_by(edit people, it => it.name)
  people
}
