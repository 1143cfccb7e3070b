// The player's best bill for each special, which the browser remembers.
import storage
import ./game
import ./specials { Special }
import ./wins { Win }

live saved = storage.records<Win>("wins")

// Whether a best has been set since the clock was last at touchdown.
pub var is_new = false

pub fn bill(special: Special) -> Int? { wins.best(@saved.all.values(), special) }

task award {
  run while game.round is some(round) and round.medal() is not none

  win = Win { special: round.special.name, bill: round.bill() }
  if bill(round.special) is some(best) and best <= win.bill { return }

  // Each bill has its own key, so a tab that hasn't heard of a better one can't write over it.
  @saved.set("{win.special}-{win.bill}", win)
  @is_new = true
}

task forget_news {
  run while game.now.tick == 0

  @is_new = false
}
