import ./helpers { said, seen, someone }
import ./occupant { Finding, Heard, Hearsay, Sighting }

fn marked(hearsay: Hearsay, was_right: Bool) -> Hearsay {
  Hearsay { ..hearsay, finding: Finding { officer: "olga", was_right } }
}

test "a warning stays until each piece that kept it up is marked wrong" {
  cleared = said(1m, :inside)
  tick = Sighting { ..seen(2m), heard: Heard { last_id: cleared.id } }
  (second, third) = (marked(said(3m, :inside), false), said(4m, :inside))
  expect doubt_about(someone([tick], [cleared, second, third])) == Doubt.said_inside
  expect doubt_about(someone([tick], [cleared, second, marked(third, true)])) == Doubt.said_inside
  expect doubt_about(someone([tick], [cleared, second, marked(third, false)])) is none
}

test "one wrong piece puts a reported person in doubt, even if another proved right" {
  hearsay: List<Hearsay> = [marked(said(1m, :at_home), true), marked(said(2m, :on_leave), false)]
  expect doubt_about(someone([], hearsay)) == Doubt.wrongly_reported
}

test "someone who is unaccounted for is missing, and not in doubt" {
  inside = said(1m, :inside)
  expect doubt_about(someone([], [each(inside, marked(inside, false))])) is none
}
