// Whose turn it is: how each team is getting on, and the order in which they queue.
import ./clock { Tick }
import ./ecology
import ./meal { Instant, Meal }
import ./teams { Team }

pub type Mood = waiting | eating | gasping | finished

pub fn mood(now: Instant, team: Team) -> Mood {
  spec can_get_more =
    now.ledger.left(team.food) > 0 or (team == :bristles and now.ledger.left(:flesh) > 0)
  claim (result == :finished) == not can_get_more
  claim (result == :gasping) == (can_get_more and now.whale.oxygen < ecology.gasping_point(team))
  claim if result is :waiting | :eating { (result == :eating) == (now.ledger.score(team) > 0) }

  if is_out_of_food(now, team) { return :finished }
  if now.whale.oxygen < ecology.gasping_point(team) { return :gasping }
  if now.ledger.score(team) == 0 { :waiting } else { :eating }
}

// More scraps will fall for as long as there's flesh.
fn is_out_of_food(now: Instant, team: Team) -> Bool {
  now.ledger.left(team.food) == 0 and (team.food != :scraps or now.ledger.left(:flesh) == 0)
}

// A team that's shown as finished never rejoins the queue, and never scores again.
pub proof fn finished_for_good(dinner: Meal, team: Team, earlier: Tick, later: Tick) {
  require earlier <= later and mood(dinner.at(earlier), team) == :finished
  claim mood(dinner.at(later), team) == :finished
  claim dinner.at(later).ledger.score(team) == dinner.at(earlier).ledger.score(team)

  meal.only_dwindles(dinner, earlier, later)
}

// A bite is a thousandth of the whale, so it weighs a kilogram for each tonne.
pub fn kilograms_a_year(now: Instant, team: Team) -> Int {
  (now.pace(team) * F64(now.whale.tonnes)).round().to_int_clamped(0)
}

// The fastest eaters push to the front, and those who have finished go to the back.
pub fn queue(now: Instant) -> List<Team> {
  claim is_permutation(result, Team.all)
  claim every place in 1..result.size { may_stand_ahead(now, result[place - 1], result[place]) }

  Team.all.sorted_by(team => (is_out_of_food(now, team), -kilograms_a_year(now, team)))
}

spec fn may_stand_ahead(now: Instant, front: Team, back: Team) -> Bool {
  (is_front_done, is_back_done) = (mood(now, front) == :finished, mood(now, back) == :finished)
  if is_front_done != is_back_done { return is_back_done }
  kilograms_a_year(now, front) >= kilograms_a_year(now, back)
}
