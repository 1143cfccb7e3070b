test "only running the clock on a new whale spends a try, and only fifty years gives a medal" {
  var round = Round(:hold_your_breath)
  round.run_to(full_time)
  round.adjust(:oxygen, 20)
  expect round.tries_left() == 5 and round.tick == 0 and not round.shows_future()
  round.run_to(full_time - 1)
  expect round.tries == [Try { whale: Whale { oxygen: 20 } }] and round.medal() is none
  round.run_to(full_time)
  expect round.tries_left() == 4 and round.medal() == :gold
}

test "the fifth try locks the sliders, and an unfinished try can still win" {
  var round = Round(:hold_your_breath)
  for oxygen in [7, 30, 40, 50, 60, 70] {
    round.adjust(:oxygen, oxygen)
    round.run_to(1)
  }

  expect round.tries.map(spent => Int(spent.whale.oxygen)) == [7, 30, 40, 50, 60]
  round.bring_back(0)
  round.run_to(full_time)
  expect round.medal() == :bronze and round.outline() == Whale { oxygen: 60 }
}
