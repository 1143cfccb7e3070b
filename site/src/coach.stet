// How each team can win.
import ./meal { Meal }
import ./specials { Special }
import ./teams { Team }
import ./whale { Whale }

pub table winning_whale(team: Team) -> Whale {
  :hagfish  => Whale { tonnes: 15, oiliness: 60, oxygen: 70 }
  :bristles => Whale { tonnes: 130, oiliness: 70, oxygen: 75 }
  :borers   => Whale { tonnes: 80, oiliness: 20, oxygen: 100 }
  :mats     => Whale { tonnes: 80, oiliness: 65, oxygen: 15 }
}

// Every team can win alone somewhere on the sliders. The compiler plays these four meals itself.
const every_team_can_win =
  Team.all.all(team => Meal(winning_whale(team)).final_ledger().leaders() == [team])

claim every_team_can_win

pub table hint(team: Team) -> Str {
  :hagfish  => "Order a small whale, and finish it before it crumbles. Grease the bones to put the borers off."
  :bristles => "Order more whale than the hagfish can manage, and grease the bones to put the borers off."
  :borers   => "Lean bones starve the mats, and leave more to bore. Keep the oxygen coming."
  :mats     => "Borers spill your oil as they drill. They need oxygen, and you don't."
}

pub table special_hint(special: Special) -> Str {
  :hold_your_breath => "Your rivals need oxygen, and you don't. Grease alone won't do it, so thin the air."
  :small_portions   => "A smaller whale gets you past the bristles, and greasier bones get you past the borers. Neither will do alone."
  :extra_grease     => "Pour on the oil, and don't be shy. You'll still need a bigger whale, to slow the hagfish."
  :thin_air         => "Lean bones starve the mats, and leave more to bore. In this air, you'll need a smaller whale too."
  :leftovers        => "The hagfish leave you more of a bigger whale. Thin the air to stall the borers, but go too far and you'll choke as well."
  :all_you_can_eat  => "You hold your breath better than any worm, so thin the air. That suits the mats too, so cut down their oil."
}
