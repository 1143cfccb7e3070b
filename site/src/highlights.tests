import ./whale { Whale }

fn events(whale: Whale) -> List<Event> { find(Meal(whale)).map(highlight => highlight.event) }

test "the lead changes twice on the first whale" {
  told = events(Whale {})
  expect told.filter(event => event is :takes_lead(_))
    == [:takes_lead(:bristles), :takes_lead(:borers)]
  expect told.has(:half_time(:in_ruins)) and told.has(:last_decade(true))
  expect told.has(:skeleton_crumbling(true)) and told.has(:last_diner(:borers))
}

test "thin oxygen tells another story" {
  told = events(Whale { oxygen: 15 })
  expect told.has(:breathless_start(:borers)) and not told.has(:first_bite(:borers))
  expect told.has(:half_time(:standing)) and not told.any(event => event is :skeleton_crumbling(_))
  expect told.last() == :wins(:mats)
}

test "a skeleton can crumble after its oil has gone, or be gone by half time" {
  dry = find(Meal(Whale { tonnes: 69, oiliness: 13, oxygen: 27 }))
  expect dry.has(Highlight { tick: 348, event: :skeleton_crumbling(false) })
  expect events(Whale { tonnes: 10, oiliness: 10, oxygen: 45 }).has(:half_time(:gone))
}

test "only a change of lead can be told twice, and the last word is the result" (whale: Whale) {
  told = events(whale)
  for event in told {
    expect event is :takes_lead(_) or told.count(other => other == event) == 1
  }

  winners = Meal(whale).winners()
  expect told.last() == (if winners.size == 1 { Event.wins(winners[0]) } else { Event.dead_heat })
}
