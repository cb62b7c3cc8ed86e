import ./helpers { said, seen, someone }

test "a floor takes as long as its last person, and a second tick doesn't add to that" {
  people = [someone([seen(3m)], []), someone([seen(9m), seen(1m)], [])]
  expect all_accounted_after(people) == 3m and last_arrival_after(people) == 3m
}

test "hearsay can finish a floor, but isn't an arrival" {
  people = [someone([], [said(5m, :at_home)]), someone([seen(2m)], [])]
  expect all_accounted_after(people) == 5m and last_arrival_after(people) == 2m
}

test "wrong hearsay doesn't make a floor look quick" {
  expect all_accounted_after([someone([seen(8m)], [said(1m, :at_home)])]) == 8m
}

test "a floor with someone missing, or with nobody on it, has no time" {
  expect all_accounted_after([someone([seen(1m)], []), someone([], [])]) is none
  expect all_accounted_after([]) is none and last_arrival_after([]) is none
}
