// These tests hold the commentator's very words against the figures, and never look at the event
// that prompted them.
import ./clock
import ./helpers { survey }
import ./highlights
import ./meal { Instant, Meal }
import ./teams { Team }
import ./turns
import ./whale { Whale }

// Whether a sentence is true of this instant, or none if it states no fact that's known here.
fn judge(sentence: Str, before: Instant, now: Instant) -> Bool? {
  for team in Team.all {
    if sentence.strip_prefix("{team.nickname} ") is some(rest) {
      return judge_team(team, rest, before, now)
    }
  }

  if sentence.strip_suffix(" tonnes") is some(number) { return number == "{now.whale.tonnes}" }

  (whole, fresh) = (now.ledger, now.whale.untouched())
  match sentence {
    "Whale down" => clock.describe(now.tick) == "Touchdown"
    "Half time" => clock.describe(now.tick) == "25 years"
    "Ten years to go" => clock.describe(now.tick) == "40 years"
    "Full time" | "Fifty years, for that" => clock.describe(now.tick) == "50 years"
    "A snack" => now.whale.tonnes < 35
    "Felt that in the booth" => now.whale.tonnes > 100
    "Half the flesh gone" => whole.left(:flesh) * 2 <= fresh.left(:flesh)
    "Crumbs everywhere" => whole.left(:scraps) > 0
    "Ribs showing" | "Skeleton still standing" => whole.left(:bone) * 2 > fresh.left(:bone)
    "Half the skeleton down" | "Skeleton in ruins" => 0 < whole.left(:bone) * 2 <= fresh.left(:bone)
    "Oil leaking" | "That's the mats' lunch" => whole.left(:oil) > 0
    "Flesh gone" => whole.left(:flesh) == 0
    "Last scrap gone" => whole.left(:flesh) + whole.left(:scraps) == 0
    "Bone gone" | "No skeleton" => whole.left(:bone) == 0
    "Oil's dry" | "No oil to spill" => whole.left(:oil) == 0
    "Food on the table" | "Last diner at the whale" => whole.remaining() > 0
    "No whale" => whole.remaining() == 0
    "Dead heat" => whole.leaders().size > 1
    else => none
  }
}

// The same, for the rest of a sentence that begins with a team's name.
fn judge_team(team: Team, rest: Str, before: Instant, now: Instant) -> Bool? {
  score = now.ledger.score(team)
  is_first_bite = before.ledger.score(team) == 0 and score > 0
  is_ahead = Team.all.all(rival => rival == team or now.ledger.score(rival) < score)
  still_in = Team.all.filter(other => turns.mood(now, other) != :finished)
  match rest {
    "away first" => is_first_bite and score == now.ledger.eaten()
    "off the mark" | "score" => is_first_bite
    "into the bone" => is_first_bite and team.food == :bone
    "on the board" => is_first_bite and turns.mood(now, team) == :gasping
    "in front" | "lead" | "hit the front" => is_ahead and before.ledger.leaders() != [team]
    "out" | "put their feet up" | "stop" => not still_in.has(team)
    "have eaten their own house" => score > 0 and not still_in.has(team)
    "alone" | "the last diner" => score > 0 and still_in == [team]
    "win" | "take it" => is_ahead and now.is_full_time()
    "robbed, for me" => not is_ahead
    "did the carving" => score > 0 and team.food == :flesh
    "weather" => team == :hagfish
    else => none
  }
}

// A sentence with any of these in it has to be judged. The others may be banter.
const factual_words: List<Text> = [
  "hagfish", "bristle", "borer", "mats", "flesh", "scrap", "bone", "skeleton", "oil", "whale",
  "tonnes", "year", "time",
]

fn sentences(remark: Str) -> List<Text> {
  remark.replace("!", ".").split('.').list().map(part => "{part.trim()}")
}

// What's wrong with a remark, if anything is.
fn objection(remark: Str, before: Instant, now: Instant) -> Text? {
  var has_fact = false
  for sentence in sentences(remark) {
    is_factual = factual_words.any(word => sentence.lower_ascii().contains(word))
    match judge(sentence, before, now) {
      some(true) => has_fact = true
      some(false) => return "“{sentence}” is false"
      none => if is_factual { return "“{sentence}” needs a row in `judge`" }
    }
  }

  if has_fact { none } else { "“{remark}” says nothing that can be checked" }
}

fn objections(whale: Whale) -> List<Text> {
  dinner = Meal(whale)
  highlights.find(dinner).filter_map(told => {
    (before, now) = (dinner.at(max(0, told.tick - 1)), dinner.at(told.tick))
    fault = try [line(told.event), clipped(told.event)]
      .filter_map(remark => objection(remark, before, now))
      .first()
    settings = "{whale.tonnes} tonnes, {whale.oiliness}% oil, {whale.oxygen}% oxygen"
    "{settings}, {clock.describe(told.tick)}: {fault}"
  })
}

test "every remark in the survey is true when it's made" {
  for whale in survey() { expect objections(whale) == [] }
}

// The hagfish lead from the first bite, and no whale lets them win that lead back.
test "the survey hears every team win, and all but the hagfish take the lead" {
  heard = survey().flat_map(whale => highlights.find(Meal(whale)).map(told => told.event))
  expect heard.has(:dead_heat) and Team.all.all(team => heard.has(:wins(team)))
  expect Team.all.all(team => team == :hagfish or heard.has(:takes_lead(team)))

  dinner = Meal(Whale {})
  expect objection(line(:takes_lead(:hagfish)), dinner.at(0), dinner.at(52)) is none
}

test "every remark about any whale is true when it's made" (whale: Whale) {
  expect objections(whale) == []
}

test "she doesn't say that oil is leaking from a skeleton that's dry" {
  expect objections(Whale { tonnes: 69, oiliness: 13, oxygen: 27 }) == []
}

test "she doesn't say that a skeleton is in ruins once it has gone" {
  expect objections(Whale { tonnes: 10, oiliness: 10, oxygen: 45 }) == []
}

test "she doesn't call borers who never get a bite the last diner" {
  dinner = Meal(Whale { tonnes: 26, oiliness: 80, oxygen: 6 })
  expect dinner.at(clock.full_time).ledger.score(:borers) == 0
  remarks = highlights.find(dinner).map(told => line(told.event))
  expect remarks.filter(remark => remark == line(:last_diner(:borers))) == []
}
