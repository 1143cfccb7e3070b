// The toy model: how many diners turn up, and how fast the whale goes. Every number here was made
// up to give a good race. These rates only ask for bites, and the ledger decides what's served, so
// no mistake here can make or lose any whale.
import ./ledger { Fate, Ledger }
import ./teams { Food, Team }
import ./whale { Whale }

// The oxygen at which a team manages only half of what it could.
pub table gasping_point(team: Team) -> Int {
  :hagfish  => 8
  :bristles => 22
  :borers   => 50
  :mats     => 0
}

// How quickly a team fills its empty seats, as a rate per year.
table arrival_rate(team: Team) -> F64 {
  :hagfish  => 12.0
  :bristles => 1.2
  :borers   => 0.6
  :mats     => 0.15
}

// The bites that a full crowd eats in a year. A bigger whale has bigger bites, which slows all but
// the bristle worms, whose patch of mud grows with it.
pub fn appetite(team: Team, whale: Whale) -> F64 {
  smallness = (60.0 / F64(whale.tonnes)).sqrt()
  match team {
    :hagfish => 150.0 * smallness
    :bristles => 90.0
    :borers => 32.0 * smallness
    :mats => 11.0 * smallness
  }
}

// How well the water and the bones suit a team, from 0 to 1. Grease puts the borers off.
fn comfort(team: Team, whale: Whale) -> F64 {
  breath = 1.0 / (1.0 + (F64(gasping_point(team)) / F64(whale.oxygen)).powi(3))
  if team == :borers { breath * F64(120 - whale.oiliness) / 110.0 } else { breath }
}

// How well stocked a team's table is, from 0 to 1. Flesh hides the skeleton while it lasts.
fn plenty(team: Team, whale: Whale, now: Ledger) -> F64 {
  bare = 1.0 - F64(now.left(:flesh)) / F64(whale.untouched().left(:flesh))
  in_reach = F64(now.left(team.food)) * (if team.food is :bone | :oil { bare * bare } else { 1.0 })
  in_reach / (in_reach + 40.0)
}

// A team's crowd after some more time, from 0 to 1. It gathers slowly, but leaves as the food goes.
pub fn next_crowd(team: Team, whale: Whale, now: Ledger, crowd: F64, years: F64) -> F64 {
  seats = comfort(team, whale) * plenty(team, whale, now)
  min(seats, crowd + (seats - crowd) * min(1.0, arrival_rate(team) * years))
}

// The ways in which a bite can leave the carcass.
pub table Route  | food: Food | fate: Fate {
  flesh_eaten    | :flesh     | :eaten(:hagfish)
  flesh_dropped  | :flesh     | :dropped
  flesh_drifted  | :flesh     | :drifted
  scraps_eaten   | :scraps    | :eaten(:bristles)
  scraps_drifted | :scraps    | :drifted
  bone_eaten     | :bone      | :eaten(:borers)
  bone_dissolved | :bone      | :drifted
  oil_eaten      | :oil       | :eaten(:mats)
  oil_spilled    | :oil       | :drifted
}

// Each team eats only its own food.
claim every route: Route {
  if route.fate is :eaten(team) { route.food == team.food }
}

// Only flesh falls into the mud.
claim every route: Route {
  if route.fate == :dropped { route.food == :flesh }
}

// The bites a year that take a route, given the bites a year that each team is eating.
pub fn Route.rate(self, now: Ledger, pace: fn(Team) -> F64) -> F64 {
  left = F64(now.left(@food))
  match self {
    :flesh_eaten => pace(:hagfish)
    :flesh_dropped => 0.2 * pace(:hagfish) + 0.65 * left
    :flesh_drifted => 0.15 * left
    :scraps_eaten => pace(:bristles)
    :scraps_drifted => 0.18 * left
    :bone_eaten => pace(:borers)
    :bone_dissolved => 0.004 * left
    :oil_eaten => pace(:mats)

    // Bone that's bored away spills the oil that it held, which is how the borers rob the mats.
    :oil_spilled => pace(:borers) * left / F64(max(1, now.left(:bone))) + 0.002 * left
  }
}
