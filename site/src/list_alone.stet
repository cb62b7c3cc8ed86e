// How many people a drill counts as reported on the away list's word alone.
import icons { Icon }
import ../../share/occupant { Occupant }

// Whether the away list gave this drill any hearsay, even if that's been taken back.
pub fn has_list_hearsay(people: [Occupant]) -> Bool {
  people.any(person => person.hearsay.any(it => it.is_from_list()))
}

pub fn list_alone_text(people: [Occupant]) -> Text? {
  if not has_list_hearsay(people) { return none }
  count = people.count(it => it.is_reported_by_list_alone())
  "{count.with_noun("is", "are")} reported by the away list alone."
}

pub view ListAlone(people: [Occupant]) {
  if list_alone_text(people) is some(text) {
    <p class="list-alone"><Icon name={icons.calendar_off}/>{text}</p>
  }
}
