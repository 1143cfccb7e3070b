import ./whale { Whale }

fn names(whale: Whale) -> List<Text> {
  find(highlights.find(Meal(whale))).map(pennant => pennant.name())
}

test "each change of lead has a pennant, named for its team and time" {
  expect names(Whale {})
    == ["Bristles take the lead: 5 years, 5 months", "Borers take the lead: 18 years, 9 months"]
  expect names(Whale { oxygen: 23 }) == ["Mats take the lead: 37 years, 9 months"]
  expect names(Whale { tonnes: 135, oiliness: 47, oxygen: 48 })
    == ["Bristles take the lead: 3 years, 5 months", "Borers take the lead: 50 years"]
}

test "neither the first bite nor drawing level has a pennant" {
  expect Meal(Whale { oxygen: 24 }).winners() == [:hagfish, :mats]
  expect names(Whale { oxygen: 24 }) == []
  expect names(Whale { tonnes: 15, oiliness: 60, oxygen: 70 }) == []
}
