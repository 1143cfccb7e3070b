// Where every bite of the whale is. The model only ever moves whole bites, and a bite is a tenth of
// a percent, so the figures on the page are exact and need no rounding to add up.
import ./teams { Food, Team }

pub const whole_whale = 1000

pub type Bites = Int where 0 <= it <= whole_whale

// A bite that leaves the carcass is eaten, falls into the mud as a scrap, or drifts away.
pub type Fate = eaten(Team) | dropped | drifted

pub type Ledger { foods: [Bites; 4], scores: [Bites; 4], pub readonly drifted: Bites }
  // What's eaten, what has drifted away and what remains add up to one whale.
  claim total(@scores) + @drifted + total(@foods) == whole_whale

fn total(amounts: [Bites; 4]) -> Int { amounts[0] + amounts[1] + amounts[2] + amounts[3] }

// An untouched whale, in which all that isn't bone or oil is flesh.
pub fn Ledger.new(bone: Bites, oil: Bites) -> Ledger {
  require bone + oil <= whole_whale
  claim result.remaining() == whole_whale
  claim result.left(:bone) == bone and result.left(:oil) == oil and result.left(:scraps) == 0

  Ledger { foods: [whole_whale - bone - oil, 0, bone, oil], scores: [0; 4], drifted: 0 }
}

pub fn Ledger.left(self, food: Food) -> Bites { @foods[Int(food)] }
pub fn Ledger.score(self, team: Team) -> Bites { @scores[Int(team)] }

pub fn Ledger.remaining(self) -> Bites {
  claim result == @left(:flesh) + @left(:scraps) + @left(:bone) + @left(:oil)

  total(@foods)
}

pub fn Ledger.eaten(self) -> Bites {
  claim result == @score(:hagfish) + @score(:bristles) + @score(:borers) + @score(:mats)
  claim result + @drifted + @remaining() == whole_whale

  total(@scores)
}

// Whether this could come after `earlier`: nobody gives back a bite, nothing drifts home, and what
// a team has gained has gone from its own food. Scraps fall from the flesh, so those two go
// together.
pub spec fn Ledger.follows(self, earlier: Ledger) -> Bool {
  @drifted >= earlier.drifted
    and every team: Team { @gained(team, earlier) >= 0 }
    and @gained(:hagfish, earlier) <= @lost(:flesh, earlier)
    and @gained(:hagfish, earlier) + @gained(:bristles, earlier)
      <= @lost(:flesh, earlier) + @lost(:scraps, earlier)
    and @gained(:borers, earlier) <= @lost(:bone, earlier)
    and @gained(:mats, earlier) <= @lost(:oil, earlier)
}

spec fn Ledger.gained(self, team: Team, since: Ledger) -> Int { @score(team) - since.score(team) }
spec fn Ledger.lost(self, food: Food, since: Ledger) -> Int { since.left(food) - @left(food) }

// Moves `wanted` bites of a food, or all that's left of it if that's less.
pub fn Ledger.move(edit self, food: Food, fate: Fate, wanted: Bites) {
  spec served = min(wanted, old @left(food))
  claim every team: Team {
    @score(team) == (old self).score(team) + (if fate == :eaten(team) { served } else { 0 })
  }

  claim @drifted == old @drifted + (if fate == :drifted { served } else { 0 })

  // The bites come out of the food that was named, and only the scraps can gain any.
  claim every other: Food {
    taken = if other == food { served } else { 0 }
    fallen = if other == :scraps and fate == :dropped { served } else { 0 }
    @left(other) == (old self).left(other) - taken + fallen
  }

  moved = min(wanted, @left(food))
  @foods[Int(food)] -= moved
  match fate {
    :eaten(team) => @scores[Int(team)] += moved
    :dropped => @foods[Int(Food.scraps)] += moved
    :drifted => @drifted += moved
  }
}

// The teams that have eaten the most. There are several in a tie, and none before the first bite.
pub fn Ledger.leaders(self) -> List<Team> {
  claim every team: Team {
    result.has(team) == (@score(team) > 0 and every rival: Team { @score(team) >= @score(rival) })
  }

  claim every team: Team {
    (result == [team]) == (every rival: Team { rival == team or @score(team) > @score(rival) })
  }

  Team.all.filter(team => @score(team) > 0 and Team.all.all(rival => @score(rival) <= @score(team)))
}

// The team that has won, if this is how the meal ends. A dead heat has no winner.
pub fn Ledger.winner(self) -> Team? {
  claim every team: Team {
    (result == team) == (every rival: Team { rival == team or @score(team) > @score(rival) })
  }

  if @leaders() is [alone] { alone } else { none }
}

// The score that a team has to beat.
pub fn Ledger.best_rival(self, team: Team) -> Bites {
  claim every rival: Team { rival == team or @score(rival) <= result }
  claim any rival: Team { rival != team and @score(rival) == result }

  rivals = Team.all.filter(rival => rival != team)
  rivals.map(rival => @score(rival)).max() else panic("there are four teams")
}

// Writes some bites as a share of the whale, such as "20.5%".
pub fn percent(bites: Bites) -> Text { "{bites / 10}.{bites % 10}%" }

// Writes a gain or a loss in percentage points, such as "+13.7".
pub fn change(from: Bites, to: Bites) -> Text {
  sign = if to > from { "+" } else if to < from { "−" } else { "±" }
  gap = (to - from).abs()
  "{sign}{gap / 10}.{gap % 10}"
}
