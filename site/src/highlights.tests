import ./whale { Whale }

fn events(whale: Whale) -> List<Event> { find(Meal(whale)).map(highlight => highlight.event) }

test "the lead changes twice on the first whale" {
  told = events(Whale {})
  expect told.filter(event => event is :takes_lead(_))
    == [:takes_lead(:bristles), :takes_lead(:borers)]
  expect told.has(:half_time(false)) and told.has(:last_decade(true))
  expect told.has(:skeleton_crumbling) and told.has(:last_diner(:borers))
}

test "thin oxygen tells another story" {
  told = events(Whale { oxygen: 15 })
  expect told.has(:breathless_start(:borers)) and not told.has(:first_bite(:borers))
  expect told.has(:half_time(true)) and not told.has(:skeleton_crumbling)
  expect told.last() == :wins(:mats)
}

test "only a change of lead can be told twice, and the last word is the result" (whale: Whale) {
  told = events(whale)
  for event in told {
    expect event is :takes_lead(_) or told.count(other => other == event) == 1
  }

  winners = Meal(whale).winners()
  expect told.last() == (if winners.size == 1 { Event.wins(winners[0]) } else { Event.dead_heat })
}
