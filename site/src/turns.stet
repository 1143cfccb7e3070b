// Whose turn it is: how each team is getting on, and the order in which they queue.
import ./ecology
import ./meal { Instant }
import ./teams { Team }

pub type Mood = waiting | eating | gasping | finished

pub fn mood(now: Instant, team: Team) -> Mood {
  if is_out_of_food(now, team) { return :finished }
  if now.whale.oxygen < ecology.gasping_point(team) { return :gasping }
  if now.ledger.score(team) == 0 { :waiting } else { :eating }
}

// More scraps will fall for as long as there's flesh.
fn is_out_of_food(now: Instant, team: Team) -> Bool {
  now.ledger.left(team.food) == 0 and (team.food != :scraps or now.ledger.left(:flesh) == 0)
}

// A bite is a thousandth of the whale, so it weighs a kilogram for each tonne.
pub fn kilograms_a_year(now: Instant, team: Team) -> Int {
  (now.pace(team) * F64(now.whale.tonnes)).round().to_int_clamped(0)
}

// The fastest eaters push to the front, and those who have finished go to the back.
pub fn queue(now: Instant) -> List<Team> {
  claim is_permutation(result, Team.all)

  Team.all.sorted_by(team => (is_out_of_food(now, team), -kilograms_a_year(now, team)))
}
