// The pennants on the timeline, which flag the commentator's changes of lead.
import ./clock { Tick }
import ./highlights { Highlight }
import ./meal { Meal }
import ./teams { Team }

pub data Pennant { key tick: Tick, team: Team }

pub fn Pennant.name(self) -> Text { "{@team.nickname} take the lead: {clock.describe(@tick)}" }

pub fn find(script: [Highlight]) -> List<Pennant> {
  script.filter_map(told => {
    if told.event is :takes_lead(team) { Pennant { tick: told.tick, team } } else { none }
  })
}
