// The six specials, what a whale costs in each, and the medal that it earns.
import ./meal { Meal }
import ./teams { Team }
import ./whale { Slider, Whale }

pub table Special  | label: Str         | team: Team | house: Whale                                    | locked: Slider | par: Int {
  hold_your_breath | "Hold Your Breath" | :mats      | Whale { tonnes: 60, oiliness: 50, oxygen: 90 }  | :size          | 67
  small_portions   | "Small Portions"   | :hagfish   | Whale { tonnes: 100, oiliness: 35, oxygen: 80 } | :oxygen        | 63
  extra_grease     | "Extra Grease"     | :mats      | Whale { tonnes: 20, oiliness: 40, oxygen: 35 }  | :oxygen        | 63
  thin_air         | "Thin Air"         | :borers    | Whale { tonnes: 120, oiliness: 60, oxygen: 30 } | :oxygen        | 79
  leftovers        | "Leftovers"        | :bristles  | Whale { tonnes: 40, oiliness: 30, oxygen: 90 }  | :oil           | 92
  all_you_can_eat  | "All You Can Eat"  | :hagfish   | Whale { tonnes: 150, oiliness: 50, oxygen: 90 } | :size          | 89
}

pub table Medal | label: Str {
  gold          | "Gold"
  silver        | "Silver"
  bronze        | "Bronze"
}

// Whether the two sliders that aren't locked can reach a whale.
pub fn Special.allows(self, whale: Whale) -> Bool {
  whale.setting(@locked) == @house.setting(@locked)
}

pub fn Special.bill(self, whale: Whale) -> Int {
  claim result == Slider.all.sum(slider => (whale.setting(slider) - @house.setting(slider)).abs())

  // One change never pays for another.
  claim result >= 0 and (result == 0) == (whale == @house)

  (whale.tonnes - @house.tonnes).abs()
    + (whale.oiliness - @house.oiliness).abs()
    + (whale.oxygen - @house.oxygen).abs()
}

// The medal for a win with this bill.
pub fn Special.medal(self, bill: Int) -> Medal {
  claim (result == :gold) == (bill - @par <= 3) and (result == :bronze) == (bill - @par > 15)

  if bill <= @par + 3 { :gold } else if bill <= @par + 15 { :silver } else { :bronze }
}

pub fn Special.is_won_by(self, whale: Whale) -> Bool {
  Meal(whale).final_ledger().winner() == @team
}

table par_whale(special: Special) -> Whale {
  :hold_your_breath => Whale { tonnes: 60, oiliness: 50, oxygen: 23 }
  :small_portions   => Whale { tonnes: 57, oiliness: 55, oxygen: 80 }
  :extra_grease     => Whale { tonnes: 43, oiliness: 80, oxygen: 35 }
  :thin_air         => Whale { tonnes: 91, oiliness: 10, oxygen: 30 }
  :leftovers        => Whale { tonnes: 73, oiliness: 30, oxygen: 31 }
  :all_you_can_eat  => Whale { tonnes: 150, oiliness: 34, oxygen: 17 }
}

// Every special can be won at its par. The compiler plays these six meals itself. The cheaper
// whales are too many for it, so a test plays all of those.
const every_par_can_be_made = Special.all.all(special => {
  whale = par_whale(special)
  special.allows(whale) and special.bill(whale) == special.par and special.is_won_by(whale)
})

claim every_par_can_be_made
