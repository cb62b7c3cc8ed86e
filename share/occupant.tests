import ./helpers { said, seen, someone }

test "a sighting wins over hearsay, whichever came first" {
  person = someone([seen(5m), seen(4m)], [said(each(1m, 4m, 9m), each(:at_home, :inside))])
  expect person.status() is :seen and person.accounted_after() == 4m
}

test "hearsay alone makes someone reported, and gives no time of sighting" {
  person = someone([], [said(3m, :on_leave), said(2m, :at_point("Green"))])
  expect person.status() is :reported
  expect person.accounted_after() == 2m and person.seen_after() is none
}

test "someone who may still be inside is unaccounted for, whatever else is said" {
  person = someone([], [said(1m, :inside), said(2m, :at_home)])
  expect person.status() is :unaccounted and person.accounted_after() is none
}

test "what's taken back doesn't count" {
  mistake = seen(1m, withdrawn_by: "ann")
  expect someone([mistake], [said(2m, :at_home, withdrawn_by: "ann")]).status() is :unaccounted
  expect someone([mistake, seen(3m)], []).seen_after() == 3m
  expect someone([mistake], [said(1m, :inside, withdrawn_by: "ann"), said(2m, :at_home)])
      .accounted_after()
    == 2m
}
