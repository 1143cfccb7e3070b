// Finds the moments of a meal that are worth a word from the commentator.
import ./clock { Tick }
import ./meal { Instant, Meal }
import ./teams { Food, Team }
import ./turns

// A skeleton is in ruins from when half of its bone has gone, until all of it has.
pub type Skeleton = standing | in_ruins | gone

pub type Event =
  | touchdown(tonnes: Int)
  | first_bite(Team)
  | breathless_start(Team)
  | takes_lead(Team)
  | finishes(Team)
  | last_diner(Team)
  | ribs_showing
  | skeleton_crumbling(has_oil: Bool)
  | half_time(Skeleton)
  | last_decade(is_sold_out: Bool)
  | wins(Team)
  | dead_heat

pub data Highlight { tick: Tick, event: Event }

pub fn find(dinner: Meal) -> List<Highlight> {
  var found: List<Highlight> = [Highlight { tick: 0, event: :touchdown(dinner.whale.tonnes) }]
  var leader: Team? = none
  for tick in 1..=clock.full_time {
    now = dinner.at(tick)
    var events = changes(dinner.at(tick - 1), now)

    // Drawing level isn't taking the lead, and nor is having the first bite of all.
    if now.ledger.leaders() is [ahead] and leader != ahead {
      if leader is not none { events.push(:takes_lead(ahead)) }
      leader = ahead
    }

    if milestone(now) is some(event) { events.push(event) }
    for event in events { found.push(Highlight { tick, event }) }
  }

  found
}

fn changes(before: Instant, now: Instant) -> List<Event> {
  var events = List<Event>()
  if is_half_gone(now, :flesh) and not is_half_gone(before, :flesh) { events.push(:ribs_showing) }
  if is_half_gone(now, :bone) and not is_half_gone(before, :bone) {
    events.push(:skeleton_crumbling(now.ledger.left(:oil) > 0))
  }

  (were_in, still_in) = (unfinished(before), unfinished(now))
  for team in were_in {
    if before.ledger.score(team) == 0 and now.ledger.score(team) > 0 {
      is_gasping = turns.mood(now, team) == :gasping
      events.push(if is_gasping { :breathless_start(team) } else { :first_bite(team) })
    }

    if not still_in.has(team) { events.push(:finishes(team)) }
  }

  if were_in.size > 1 and still_in is [last] { events.push(:last_diner(last)) }
  events
}

fn milestone(now: Instant) -> Event? {
  weeks = clock.weeks_at(now.tick)
  if weeks % clock.weeks_in_a_year != 0 { return none }
  match weeks / clock.weeks_in_a_year {
    25 => :half_time(skeleton(now))
    40 => :last_decade(now.ledger.remaining() == 0)
    50 => if now.ledger.leaders() is [winner] { :wins(winner) } else { :dead_heat }
    else => none
  }
}

fn skeleton(now: Instant) -> Skeleton {
  if now.ledger.left(:bone) == 0 { return :gone }
  if is_half_gone(now, :bone) { :in_ruins } else { :standing }
}

fn is_half_gone(now: Instant, food: Food) -> Bool {
  now.ledger.left(food) * 2 <= now.whale.untouched().left(food)
}

fn unfinished(now: Instant) -> List<Team> {
  Team.all.filter(team => turns.mood(now, team) != :finished)
}
