// Finds the moments of a meal that are worth a word from the commentator.
import ./clock { Tick }
import ./meal { Instant, Meal }
import ./teams { Food, Team }
import ./turns

// A skeleton is in ruins from when half of its bone has gone, until all of it has.
pub type Skeleton = standing | in_ruins | gone

pub type Event =
  | touchdown(tonnes: Int)
  | first_bite(Team)
  | breathless_start(Team)
  | takes_lead(Team)
  | finishes(Team)
  | last_diner(Team)
  | ribs_showing
  | skeleton_crumbling(has_oil: Bool)
  | half_time(Skeleton)
  | last_decade(is_sold_out: Bool)
  | wins(Team)
  | dead_heat

pub data Highlight { tick: Tick, event: Event }

// What each event tells the audience about the instant at which it's called.
spec fn is_true_of(event: Event, now: Instant) -> Bool {
  (whole, fresh) = (now.ledger, now.whale.untouched())
  weeks = clock.weeks_at(now.tick)
  match event {
    :touchdown(tonnes) => weeks == 0 and tonnes == now.whale.tonnes
    :first_bite(team) => whole.score(team) > 0 and turns.mood(now, team) != :gasping
    :breathless_start(team) => whole.score(team) > 0 and turns.mood(now, team) == :gasping
    :takes_lead(team) => is_ahead(now, team)
    :finishes(team) => whole.left(team.food) == 0 and turns.mood(now, team) == :finished
    :last_diner(team) => whole.score(team) > 0
      and every other: Team { (turns.mood(now, other) == :finished) == (other != team) }
    :ribs_showing => whole.left(:flesh) * 2 <= fresh.left(:flesh)
    :skeleton_crumbling(has_oil) =>
      whole.left(:bone) * 2 <= fresh.left(:bone) and has_oil == (whole.left(:oil) > 0)
    :half_time(:standing) => weeks == 25 * 52 and whole.left(:bone) * 2 > fresh.left(:bone)
    :half_time(:in_ruins) => weeks == 25 * 52 and 0 < whole.left(:bone) * 2 <= fresh.left(:bone)
    :half_time(:gone) => weeks == 25 * 52 and whole.left(:bone) == 0
    :last_decade(is_sold_out) => weeks == 40 * 52 and is_sold_out == (whole.remaining() == 0)
    :wins(team) => weeks == 50 * 52 and is_ahead(now, team)
    :dead_heat => weeks == 50 * 52 and every team: Team { not is_ahead(now, team) }
  }
}

spec fn is_ahead(now: Instant, team: Team) -> Bool {
  every rival: Team {
    rival == team or now.ledger.score(rival) < now.ledger.score(team)
  }
}

// A team takes the lead when it's alone in front, and the last team to have been so is a rival.
pub spec fn takes_the_lead(dinner: Meal, team: Team, tick: Tick) -> Bool {
  tick > 0
    and is_ahead(dinner.at(tick), team)
    and any rival: Team { rival != team and was_last_ahead(dinner, rival, tick - 1) }
}

spec fn was_last_ahead(dinner: Meal, team: Team, tick: Tick) -> Bool {
  now = dinner.at(tick)
  if any leader: Team { is_ahead(now, leader) } { return is_ahead(now, team) }
  tick > 0 and was_last_ahead(dinner, team, tick - 1)
}

pub fn find(dinner: Meal) -> List<Highlight> {
  claim every told in result { is_true_of(told.event, dinner.at(told.tick)) }

  // Every change of lead is called at its very step, and at no other.
  claim every step: Tick {
    every team: Team {
      result.has(Highlight { tick: step, event: :takes_lead(team) })
        == takes_the_lead(dinner, team, step)
    }
  }

  // They're in order of time, from the touchdown to the result.
  claim every i in 1..result.size { result[i - 1].tick <= result[i].tick }
  claim result.size >= 2 and result[0].tick == 0 and result[0].event is :touchdown(_)
  claim result[result.size - 1].event is :wins(_) | :dead_heat

  var found: List<Highlight> = [Highlight { tick: 0, event: :touchdown(dinner.whale.tonnes) }]
  var leader: Team? = none
  for tick in 1..=clock.full_time {
    invariant every told in found {
      told.tick < tick and is_true_of(told.event, dinner.at(told.tick))
    }

    invariant every team: Team { (leader == team) == was_last_ahead(dinner, team, tick - 1) }
    invariant every step: Tick {
      every team: Team {
        found.has(Highlight { tick: step, event: :takes_lead(team) })
          == (step < tick and takes_the_lead(dinner, team, step))
      }
    }

    now = dinner.at(tick)
    var events = changes(dinner.at(tick - 1), now)

    // Drawing level isn't taking the lead, and nor is having the first bite of all.
    if now.ledger.leaders() is [ahead] and leader != ahead {
      if leader is not none { events.push(:takes_lead(ahead)) }
      leader = ahead
    }

    if milestone(now) is some(event) { events.push(event) }
    prove every team: Team {
      events.has(:takes_lead(team)) == takes_the_lead(dinner, team, tick)
    }

    spec earlier = found
    for at, event in events {
      invariant every told: Highlight {
        found.has(told)
          == (earlier.has(told) or (told.tick == tick and events[..at].has(told.event)))
      }

      found.push(Highlight { tick, event })
    }
  }

  found
}

fn changes(before: Instant, now: Instant) -> List<Event> {
  claim every event in result { is_true_of(event, now) and event is not :takes_lead(_) }

  var events = List<Event>()
  if is_half_gone(now, :flesh) and not is_half_gone(before, :flesh) { events.push(:ribs_showing) }
  if is_half_gone(now, :bone) and not is_half_gone(before, :bone) {
    events.push(:skeleton_crumbling(now.ledger.left(:oil) > 0))
  }

  (were_in, still_in) = (unfinished(before), unfinished(now))
  for team in were_in {
    if before.ledger.score(team) == 0 and now.ledger.score(team) > 0 {
      is_gasping = turns.mood(now, team) == :gasping
      events.push(if is_gasping { :breathless_start(team) } else { :first_bite(team) })
    }

    if not still_in.has(team) { events.push(:finishes(team)) }
  }

  // A team that's left alone before its first bite isn't a diner until it has had one.
  if still_in is [last] and now.ledger.score(last) > 0 {
    if were_in.size > 1 or before.ledger.score(last) == 0 { events.push(:last_diner(last)) }
  }

  events
}

fn milestone(now: Instant) -> Event? {
  claim if result is some(event) { is_true_of(event, now) }
  claim if now.is_full_time() { result is some(:wins(_) | :dead_heat) }

  weeks = clock.weeks_at(now.tick)
  if weeks % clock.weeks_in_a_year != 0 { return none }
  match weeks / clock.weeks_in_a_year {
    25 => :half_time(skeleton(now))
    40 => :last_decade(now.ledger.remaining() == 0)
    50 => if now.ledger.winner() is some(winner) { :wins(winner) } else { :dead_heat }
    else => none
  }
}

fn skeleton(now: Instant) -> Skeleton {
  if now.ledger.left(:bone) == 0 { return :gone }
  if is_half_gone(now, :bone) { :in_ruins } else { :standing }
}

fn is_half_gone(now: Instant, food: Food) -> Bool {
  now.ledger.left(food) * 2 <= now.whale.untouched().left(food)
}

fn unfinished(now: Instant) -> List<Team> {
  Team.all.filter(team => turns.mood(now, team) != :finished)
}
