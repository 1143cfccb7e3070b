// Plays every whale that a special's sliders can reach.
pub fn winning_whales(special: Special) -> List<Whale> {
  [first, second] =
    Slider.all.filter(slider => slider != special.locked) else panic("one is locked")
  var winners = List<Whale>()
  for across in first.low..=first.high {
    for down in second.low..=second.high {
      whale = special.house.adjusted(first, across).adjusted(second, down)
      if special.is_won_by(whale) { winners.push(whale) }
    }
  }

  winners
}

test "par is the smallest bill of all the whales that win" {
  set_time_limit(2m)
  special = Special.all[each(0..Special.all.size)]
  expect winning_whales(special).map(whale => special.bill(whale)).min() == special.par
}

test "a bill counts each tonne and point, up or down" {
  expect Special.small_portions.bill(Whale { tonnes: 57, oiliness: 55, oxygen: 80 }) == 43 + 20
  expect Special.leftovers.bill(Whale { tonnes: 73, oiliness: 30, oxygen: 31 }) == 33 + 59
}

test "gold ends at 3 over par, and silver at 15 over" {
  expect [67, 70, 71, 82, 83].map(bill => Special.hold_your_breath.medal(bill))
    == [:gold, :gold, :silver, :silver, :bronze]
}
