// The match clock. So much happens early in a whale fall that its ticks start short and grow:
// a week each for two years, then four weeks each until the tenth year, and then a quarter each.

pub const weeks_in_a_year = 52
pub const full_time = 368

const two_years = 104
const ten_years = 208

pub type Tick = Int where 0 <= it <= full_time

pub fn weeks_at(tick: Tick) -> Int {
  if tick <= two_years { return tick }
  if tick <= ten_years { return 2 * weeks_in_a_year + (tick - two_years) * 4 }
  10 * weeks_in_a_year + (tick - ten_years) * 13
}

pub proof fn runs_forward_for_fifty_years(earlier: Tick, later: Tick) {
  claim weeks_at(0) == 0 and weeks_at(full_time) == 50 * 52
  claim if earlier < later { weeks_at(earlier) < weeks_at(later) }
}

// The time since the whale landed, such as "9 weeks" or "12 years, 6 months".
pub fn describe(tick: Tick) -> Text {
  weeks = weeks_at(tick)
  if weeks == 0 { return "Touchdown" }
  if weeks < weeks_in_a_year { return weeks.with_noun("week", "weeks") }

  years = (weeks / weeks_in_a_year).with_noun("year", "years")
  months = weeks % weeks_in_a_year * 12 / weeks_in_a_year
  if months == 0 { years } else { "{years}, {months.with_noun("month", "months")}" }
}

expect [describe(0), describe(1), describe(51)] == ["Touchdown", "1 week", "51 weeks"]
expect [describe(52), describe(57), describe(104)] == ["1 year", "1 year, 1 month", "2 years"]
expect [describe(218), describe(full_time)] == ["12 years, 6 months", "50 years"]
