// The wins that the browser has saved, and which of them is the best.
import json { Json }
import ./specials { Special }

// A special is saved by name.
pub data Win { special: Text, bill: Int }
Win is Json

// Nothing wins below par, so such a bill wasn't earned.
fn Win.counts_for(self, special: Special) -> Bool {
  @special == special.name and @bill >= special.par
}

pub fn best(wins: [Win], special: Special) -> Int? {
  claim if result is some(bill) {
    bill >= special.par and any win in wins { win.special == special.name and win.bill == bill }
  }

  claim every win in wins {
    if win.special == special.name and win.bill >= special.par {
      result is some(bill) and bill <= win.bill
    }
  }

  wins.filter(win => win.counts_for(special)).map(win => win.bill).min()
}

// Whatever else is saved, by any tab and in any order, a best never gets worse.
pub proof fn never_gets_worse(earlier: [Win], later: [Win], special: Special) {
  require every win in earlier { later.has(win) }
  claim if best(earlier, special) is some(before) {
    best(later, special) is some(after) and after <= before
  }
}
