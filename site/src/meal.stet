// Plays out a whole meal, and keeps every instant of it.
import ./clock { Tick, full_time }
import ./ecology { Route }
import ./ledger { Ledger, whole_whale }
import ./teams { Food, Team }
import ./whale { Whale }

// All that there is to know about one moment. Each picture is drawn from one of these.
pub data Instant { whale: Whale, tick: Tick, ledger: Ledger, crowds: [F64; 4] }

// How much of a team has turned up, from 0 to 1.
pub fn Instant.crowd(self, team: Team) -> F64 { @crowds[Int(team)] }

// The bites a year that a team is eating.
pub fn Instant.pace(self, team: Team) -> F64 { @crowd(team) * ecology.appetite(team, @whale) }

pub fn Instant.is_full_time(self) -> Bool { @tick == full_time }

pub type Meal { pub readonly whale: Whale, pub readonly instants: List<Instant> }
  claim @instants.size == full_time + 1
  claim @instants[0].ledger.remaining() == whole_whale
  claim @instants[0].ledger == @whale.untouched()
  claim every tick, instant in @instants { instant.tick == tick and instant.whale == @whale }
  claim every tick in 1..@instants.size {
    @instants[tick].ledger.follows(@instants[tick - 1].ledger)
  }

pub fn Meal.new(whale: Whale) -> Meal {
  claim result.whale == whale

  var now = Instant { whale, tick: 0, ledger: whale.untouched(), crowds: [0.0; 4] }
  var instants: List<Instant> = [now]
  var owed = List.filled(Route.all.size, 0.0)
  for tick in 1..=full_time {
    years = F64(clock.weeks_at(tick) - clock.weeks_at(tick - 1)) / F64(clock.weeks_in_a_year)
    now.tick = tick
    now.crowds = gather(now, years)
    now.ledger = serve(now, years, edit owed)
    instants.push(now)
  }

  Meal { whale, instants }
}

fn gather(now: Instant, years: F64) -> [F64; 4] {
  var crowds = [0.0; 4]
  for team in Team.all {
    crowds[Int(team)] = ecology.next_crowd(team, now.whale, now.ledger, now.crowd(team), years)
  }

  crowds
}

// Moves whole bites along each route. What's left of a bite is owed until the next tick.
fn serve(now: Instant, years: F64, edit owed: [F64]) -> Ledger {
  claim result.follows(now.ledger)

  var next = now.ledger
  for route in Route.all {
    due = owed[Int(route)] + route.rate(now.ledger, team => now.pace(team)) * years
    next.move(route.food, route.fate, due.floor().to_int_clamped(0, whole_whale))
    owed[Int(route)] = due - due.floor()
  }

  next
}

pub fn Meal.at(self, tick: Tick) -> Instant {
  claim result.tick == tick and result.whale == @whale

  @instants[tick]
}

pub fn Meal.final_ledger(self) -> Ledger {
  claim result == @instants[@instants.size - 1].ledger

  @at(full_time).ledger
}

// Between any two instants of a meal, the carcass only dwindles. Scraps alone can pile up.
pub proof fn only_dwindles(dinner: Meal, earlier: Tick, later: Tick) {
  require earlier <= later

  spec before = dinner.at(earlier).ledger
  spec after = dinner.at(later).ledger
  claim after.follows(before)
  claim every food: Food { food == :scraps or after.left(food) <= before.left(food) }
  claim after.remaining() <= before.remaining()

  if earlier < later { only_dwindles(dinner, earlier, later - 1) }
}
