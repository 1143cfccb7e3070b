// Sums that the drawings share. Nothing is random, so an instant always looks the same.

// A number from 0 to 1 for each index. Any run of indexes is spread evenly over that range.
pub fn spread(index: Int) -> F64 { (F64(index) * 0.618034 + 0.3).floor_mod(1.0) }

// The same, for a second direction that doesn't follow the first.
pub fn spread_across(index: Int) -> F64 { (F64(index) * 0.414214 + 0.6).floor_mod(1.0) }

pub fn between(low: F64, high: F64, fraction: F64) -> F64 {
  (low + (high - low) * fraction).round_to(2)
}

// How much is left of one piece of a thing, when `share` of the whole thing is left. The pieces
// dwindle a few at a time, and the one whose `turn` is nearest to 1 goes first.
pub fn piece_left(turn: F64, share: F64) -> F64 {
  overlap = 0.2
  ((share * (1.0 + overlap) - turn) / overlap).clamp(0.0, 1.0).round_to(2)
}

expect piece_left(1.0, 1.0) == 1.0 and piece_left(0.0, 0.0) == 0.0 and piece_left(0.5, 0.5) == 0.5
