import ./helpers { seen }

test "hearsay that someone is away is wrong once they're seen, unless that tick is taken back" {
  away: Whereabouts = each(:at_home, :on_leave, :off_sick, :off_site, :listed_away)
  expect judge(away, [seen(1m)]) is :wrong
  expect judge(away, [seen(1m, withdrawn_by: "ann")]) is :unchecked
}

test "hearsay about an assembly point is right if any tick was made there" {
  expect judge(:at_point("Green"), [seen(1m, "Car park"), seen(2m, "Green")]) is :right
  expect judge(:at_point("Green"), [seen(1m, "Car park")]) is :wrong
}

test "coming out doesn't disprove having been inside" {
  expect judge(:inside, [seen(1m)]) is :unchecked
}
