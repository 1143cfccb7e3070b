// The pennants on the timeline, which flag the commentator's changes of lead.
import ./clock { Tick }
import ./highlights { Highlight }
import ./meal { Meal }
import ./teams { Team }

pub data Pennant { key tick: Tick, team: Team }

pub fn Pennant.name(self) -> Text { "{@team.nickname} take the lead: {clock.describe(@tick)}" }

pub fn find(script: [Highlight]) -> List<Pennant> {
  claim every tick: Tick {
    every team: Team {
      result.has(Pennant { tick, team }) == script.has(Highlight { tick, event: :takes_lead(team) })
    }
  }

  script.filter_map(told => {
    if told.event is :takes_lead(team) { Pennant { tick: told.tick, team } } else { none }
  })
}

pub proof fn stand_where_the_lead_changes(dinner: Meal, tick: Tick, team: Team) {
  spec has_pennant = find(highlights.find(dinner)).has(Pennant { tick, team })
  claim has_pennant == highlights.takes_the_lead(dinner, team, tick)

  // Nobody is sent too early, to a tie, or too late, to a lead that's already a step old.
  claim if has_pennant {
    tick > 0
      and dinner.at(tick).ledger.leaders() == [team]
      and dinner.at(tick - 1).ledger.leaders() != [team]
  }
}
