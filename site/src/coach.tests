import ./specials { winning_whales }
import ./whale { Slider }

type Way = up | down

table advised(special: Special) -> List<(Slider, Way)> {
  :hold_your_breath => [(:oxygen, :down)]
  :small_portions   => [(:size, :down), (:oil, :up)]
  :extra_grease     => [(:oil, :up), (:size, :up)]
  :thin_air         => [(:oil, :down), (:size, :down)]
  :leftovers        => [(:size, :up), (:oxygen, :down)]
  :all_you_can_eat  => [(:oxygen, :down), (:oil, :down)]
}

test "every whale that wins a special has moved the sliders as its hint says" {
  set_time_limit(2m)
  special = Special.all[each(0..Special.all.size)]
  for whale in winning_whales(special) {
    for (slider, way) in advised(special) {
      moved = whale.setting(slider) - special.house.setting(slider)
      expect if way == :up { moved > 0 } else { moved < 0 }
    }
  }
}

// A team's final score, with one of the house whale's settings changed.
fn score(team: Team, special: Special, slider: Slider, setting: Int) -> Int {
  Meal(special.house.adjusted(slider, setting)).final_ledger().score(team)
}

fn gain(team: Team, special: Special, slider: Slider, setting: Int) -> Int {
  score(team, special, slider, setting)
    - score(team, special, slider, special.house.setting(slider))
}

test "the reasons that the hints give are true" {
  expect score(:hagfish, :small_portions, :size, 57) > score(:bristles, :small_portions, :size, 57)
  expect score(:hagfish, :small_portions, :oil, 70) > score(:borers, :small_portions, :oil, 70)
  expect gain(:hagfish, :extra_grease, :size, 43) < 0
  expect gain(:mats, :thin_air, :oil, 10) < 0 and gain(:borers, :thin_air, :oil, 10) > 0
  expect gain(:bristles, :leftovers, :size, 73) > 0 and gain(:borers, :leftovers, :oxygen, 31) < 0
  expect not Special.leftovers.is_won_by(Whale { tonnes: 73, oiliness: 30, oxygen: 20 })
  expect gain(:mats, :all_you_can_eat, :oxygen, 17) > 0
  for worm in [Team.bristles, :borers] {
    expect gain(:hagfish, :all_you_can_eat, :oxygen, 17) > gain(worm, :all_you_can_eat, :oxygen, 17)
  }
}
