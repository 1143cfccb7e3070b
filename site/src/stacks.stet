// The scale of the race.
import ./clock { Tick, full_time }
import ./ledger { Ledger }
import ./meal { Instant, Meal }
import ./teams { Team }

// The picture has room for this many bites, and zooms out for a stack that grows taller.
const least_room = 230

// How many bites tall the picture is.
pub fn room(now: Instant, outline: Meal?) -> Int {
  // Every stack fits, and so does every outline, wherever the clock is dragged to.
  claim result >= least_room and every team: Team { now.ledger.score(team) <= result }
  claim if outline is some(dinner) {
    every tick: Tick {
      every team: Team { dinner.at(tick).ledger.score(team) <= result }
    }
  }

  // It zooms out no further than it has to.
  claim result == least_room or any team: Team {
    now.ledger.score(team) == result
      or (outline is some(dinner) and dinner.at(full_time).ledger.score(team) == result)
  }

  today = max(least_room, tallest(now.ledger))
  dinner = outline else return today
  prove every tick: Tick { dinner.at(full_time).ledger.follows(dinner.at(tick).ledger) } by {
    meal.only_dwindles(dinner, tick, full_time)
  }

  max(today, tallest(dinner.final_ledger()))
}

fn tallest(whole: Ledger) -> Int { Team.all.map(team => Int(whole.score(team))).max() else 0 }
