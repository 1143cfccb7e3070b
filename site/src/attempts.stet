// Which whale is the previous attempt. A whale only counts once the clock has been run on it, or
// the player has settled on it at fifty years, so the hundreds that a slider passes on its way
// don't replace the outline.
import ./whale { Whale }

pub type Attempts { latest: Whale?, earlier: Whale? }
  claim @earlier is none or (@latest is not none and @earlier != @latest)

pub fn Attempts.new() -> Attempts {
  claim every current: Whale { result.previous(current) is none }

  Attempts { latest: none, earlier: none }
}

// Whether `played` is the attempt for every other whale to beat.
pub spec fn Attempts.is_latest(self, played: Whale) -> Bool {
  every next: Whale { next == played or @previous(next) == played }
}

pub fn Attempts.record(edit self, played: Whale) {
  claim @is_latest(played)

  // Playing a whale keeps its own outline.
  claim @previous(played) == old @previous(played)

  if @latest == played { return }
  @earlier = @latest
  @latest = played
}

pub fn Attempts.previous(self, current: Whale) -> Whale? {
  // Nobody is asked to beat the very whale that they're looking at.
  claim result != current

  if @latest == current { @earlier } else { @latest }
}
