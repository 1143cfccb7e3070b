// The player's best bill for each special, which the browser remembers.
import storage
import ./specials { Special }
import ./wins { Win }

live saved = storage.records<Win>("wins")

pub fn bill(special: Special) -> Int? { wins.best(@saved.all.values(), special) }

// Returns whether a winning bill is a new best.
pub fn offer(special: Special, winning_bill: Int) -> Bool {
  if bill(special) is some(best) and best <= winning_bill { return false }

  // Each bill has its own key, so a tab that hasn't heard of a better one can't write over it.
  @saved.set("{special.name}-{winning_bill}", Win { special: special.name, bill: winning_bill })
  true
}
