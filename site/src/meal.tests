import ./helpers { survey }

const thirty_years = 288

test "every team wins alone, at most one slider away from the first whale" {
  expect Meal(Whale {}).final_ledger().leaders() == [:borers]
  expect Meal(Whale { tonnes: 15 }).final_ledger().leaders() == [:hagfish]
  expect Meal(Whale { oiliness: 70 }).final_ledger().leaders() == [:bristles]
  expect Meal(Whale { oxygen: 15 }).final_ledger().leaders() == [:mats]
}

test "every team wins at least a tenth of the survey, so no win is a needle in a haystack" {
  results = survey().map(whale => Meal(whale).final_ledger().leaders())
  for team in Team.all {
    expect results.count(winners => winners == [team]) * 10 >= results.size
  }
}

test "in thin oxygen the borers falter, and the mats enjoy the skeleton for decades" {
  rich = Meal(Whale {}).at(thirty_years)
  thin = Meal(Whale { oxygen: 15 }).at(thirty_years)
  expect thin.ledger.score(:borers) * 10 < rich.ledger.score(:borers)
  expect rich.ledger.left(:bone) < 5 and thin.ledger.left(:bone) > 180
  expect rich.pace(:mats) == 0.0 and thin.pace(:mats) > 3.0
  expect thin.ledger.score(:mats) > 2 * rich.ledger.score(:mats)
}

test "a bigger whale is too much for the hagfish, which leaves more for the bristle worms" {
  small = Meal(Whale { tonnes: 15 }).final_ledger()
  big = Meal(Whale { tonnes: 140 }).final_ledger()
  expect big.score(:hagfish) < small.score(:hagfish)
  expect big.score(:bristles) > small.score(:bristles)
}

test "every crowd is between empty and full" (whale: Whale) {
  for instant in Meal(whale).instants {
    expect Team.all.all(team => 0.0 <= instant.crowd(team) <= 1.0)
  }
}
