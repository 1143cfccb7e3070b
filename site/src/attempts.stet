// Which whale is the outline to beat. It's the last attempt on another whale. Free play and a round
// each have their own rules for what makes an attempt.
import ./whale { Whale }

pub type Attempts { latest: Whale?, earlier: Whale? }
  claim @earlier is none or (@latest is not none and @earlier != @latest)

pub fn Attempts.new() -> Attempts {
  claim every current: Whale { result.outline_for(current) is none }

  Attempts { latest: none, earlier: none }
}

// Whether `played` is the outline for every other whale.
pub spec fn Attempts.is_latest(self, played: Whale) -> Bool {
  every next: Whale { next == played or @outline_for(next) == played }
}

pub fn Attempts.record(edit self, played: Whale) {
  claim @is_latest(played)

  // Playing a whale keeps its own outline.
  claim @outline_for(played) == old @outline_for(played)

  if @latest == played { return }
  @earlier = @latest
  @latest = played
}

pub fn Attempts.outline_for(self, current: Whale) -> Whale? {
  // Nobody is asked to beat the very whale that they're looking at.
  claim result != current

  if @latest == current { @earlier } else { @latest }
}
