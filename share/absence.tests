import ./helpers { away, on }

fn january_days(absence: Absence) -> List<Int> {
  on("2027-01-01").through(on("2027-01-31")).filter(it => absence.covers(it)).map(it => Int(it.day))
}

// The 4th is a Monday.
test "an entry covers its first and last days, and only its weekdays if it has any" {
  expect january_days(away(:on_leave, "2027-01-08", "2027-01-11")) == [8, 9, 10, 11]
  expect january_days(away(:at_home, "2027-01-05", "2027-01-17", [:monday, :friday, :sunday]))
    == [8, 10, 11, 15, 17]
}

test "an entry has to cover a day, and its ends can be 366 days apart" {
  expect away(:on_leave, "2027-01-08", "2027-01-08", [:friday]).flaw() is none
  expect away(:on_leave, "2027-01-08", "2028-01-09").flaw() is none
  expect away(:on_leave, "9999-12-31", "9999-12-31").flaw() is none
  expect away(:on_leave, "2027-01-08", "2028-01-10").flaw() == Flaw.too_long
  expect away(:on_leave, "2027-01-08", "2027-01-07").flaw() == Flaw.backward
  expect away(:on_leave, "2027-01-11", "2027-01-14", [:friday]).flaw() == Flaw.no_day
}

test "weekdays are the same in any order, and all seven are the same as none" {
  always = away(:at_home, "2027-01-04", "2027-06-30")
  expect Absence { ..always, weekdays: [:friday, :monday, :friday] }.tidied().weekdays
    == [Weekday.monday, Weekday.friday]
  expect Absence { ..always, weekdays: Weekday.all.reversed() }.tidied() == always
}

test "the reason is the shortest entry's, and in a tie the last one's" {
  leave = away(:on_leave, "2027-01-04", "2027-01-08")
  home = away(:at_home, "2027-01-01", "2027-12-31")
  sick = away(:off_sick, "2027-01-08", "2027-01-12")
  not_on_fridays = away(:off_site, "2027-01-07", "2027-01-08", [:thursday])
  friday = on("2027-01-08")
  expect reason_on(friday, [leave, home, not_on_fridays]) == Reason.on_leave
  expect reason_on(friday, [leave, home, sick]) == Reason.off_sick
  expect reason_on(friday, [sick, leave, home]) == Reason.on_leave
  expect reason_on(friday, [not_on_fridays]) is none and reason_on(friday, []) is none
}
