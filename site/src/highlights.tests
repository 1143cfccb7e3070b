import ./helpers { survey }
import ./whale { Whale }

fn events(whale: Whale) -> List<Event> { find(Meal(whale)).map(highlight => highlight.event) }

test "the lead changes twice on the first whale" {
  told = events(Whale {})
  expect told.filter(event => event is :takes_lead(_))
    == [:takes_lead(:bristles), :takes_lead(:borers)]
  expect told.has(:half_time(:in_ruins)) and told.has(:last_decade(true))
  expect told.has(:skeleton_crumbling(true)) and told.has(:last_diner(:borers))
}

test "thin oxygen tells another story" {
  told = events(Whale { oxygen: 15 })
  expect told.has(:breathless_start(:borers)) and not told.has(:first_bite(:borers))
  expect told.has(:half_time(:standing)) and not told.any(event => event is :skeleton_crumbling(_))
  expect told.last() == :wins(:mats)
}

test "a skeleton can crumble after its oil has gone, or be gone by half time" {
  dry = find(Meal(Whale { tonnes: 69, oiliness: 13, oxygen: 27 }))
  expect dry.has(Highlight { tick: 348, event: :skeleton_crumbling(false) })
  expect events(Whale { tonnes: 10, oiliness: 10, oxygen: 45 }).has(:half_time(:gone))
}

test "a team that's left alone before its first bite is the last diner once it has had one" {
  told = events(Whale { tonnes: 10, oiliness: 66, oxygen: 5 })
  expect told.filter(
    event => event is :finishes(:mats) | :breathless_start(:borers) | :last_diner(_)
  ) == [:finishes(:mats), :breathless_start(:borers), :last_diner(:borers)]
}

test "only a change of lead can be told twice, and the last word is the result" (whale: Whale) {
  told = events(whale)
  for event in told {
    expect event is :takes_lead(_) or told.count(other => other == event) == 1
  }

  winners = Meal(whale).final_ledger().leaders()
  expect told.last() == (if winners.size == 1 { Event.wins(winners[0]) } else { Event.dead_heat })
}

// The claims say that nothing false is called. This says that nothing is missed, or called late.
test "news is called at the first instant at which it's true" {
  for whale in survey() {
    dinner = Meal(whale)
    script = find(dinner)
    fresh = whale.untouched()
    expect ticks_of(script, event => event == :ribs_showing)
      == first_tick(dinner, now => now.ledger.left(:flesh) <= fresh.left(:flesh) / 2)
    expect ticks_of(script, event => event is :skeleton_crumbling(_))
      == first_tick(dinner, now => now.ledger.left(:bone) <= fresh.left(:bone) / 2)
    expect ticks_of(script, event => event is :last_diner(_))
      == first_tick(dinner, is_one_diner_left)
    expect ticks_of(script, event => event is :takes_lead(_)) == changes_of_lead(dinner)
    expect ticks_of(script, event => event is :half_time(_) | :last_decade(_)) == [268, 328]
    for team in Team.all {
      expect ticks_of(
        script,
        event => event == :first_bite(team) or event == :breathless_start(team),
      ) == first_tick(dinner, now => now.ledger.score(team) > 0)
      expect ticks_of(script, event => event == :finishes(team))
        == first_tick(dinner, now => turns.mood(now, team) == :finished)
    }
  }
}

fn is_one_diner_left(now: Instant) -> Bool {
  still_in = Team.all.filter(team => turns.mood(now, team) != :finished)
  still_in.size == 1 and now.ledger.score(still_in[0]) > 0
}

fn ticks_of(script: [Highlight], is_wanted: fn(Event) -> Bool) -> List<Tick> {
  script.filter(told => is_wanted(told.event)).map(told => told.tick)
}

// The list is empty if the time never comes.
fn first_tick(dinner: Meal, has_come: fn(Instant) -> Bool) -> List<Tick> {
  now = dinner.instants.first_where(has_come) else return []
  [now.tick]
}

fn changes_of_lead(dinner: Meal) -> List<Tick> {
  led = dinner.instants.map(now => (now.tick, now.ledger.leaders())).filter(it => it.1.size == 1)
  var ticks = List<Tick>()
  for i in 1..led.size {
    if led[i].1 != led[i - 1].1 { ticks.push(led[i].0) }
  }

  ticks
}
