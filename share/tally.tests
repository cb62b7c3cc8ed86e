import ./helpers { said, seen, someone }

test "each person counts once, on their own floor" {
  people = [
    someone([seen(1m), seen(1m, "Car park")], [said(1m, :at_home)], level: 0),
    someone([], [said(1m, :at_home), said(2m, :on_leave)], level: 2),
    someone([], [], level: -1),
    someone([], [], level: 0),
  ]

  expect Tally.of(people) == Tally { seen: 1, reported: 1, unaccounted: 2 }
  expect by_floor(people).map(it => (Int(it.floor.level), Int(it.people.size)))
    == [(2, 1), (0, 2), (-1, 1)]
}

test "grouping by floor neither drops nor repeats anyone" (levels: List<u8>) {
  people = levels.map(level => someone([], [], level: level % 5))
  expect by_floor(people).sum(it => it.people.size) == people.size
}
