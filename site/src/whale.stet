// A whale and the water that it lands in, which is all that the three sliders set.
import ./ledger { Ledger }

pub type Tonnes = Int where 10 <= it <= 150

// The percentage of the skeleton that's oil.
pub type Oiliness = Int where 10 <= it <= 80

// The oxygen in the water, as a percentage of the most that it can hold.
pub type Oxygen = Int where 5 <= it <= 100

pub data Whale { tonnes: Tonnes = 60, oiliness: Oiliness = 50, oxygen: Oxygen = 90 }

// The whale as it lands. A bigger one needs a little more skeleton for its weight.
pub fn Whale.untouched(self) -> Ledger {
  skeleton = 460 + @tonnes / 10
  oil = skeleton * @oiliness / 100
  Ledger(skeleton - oil, oil)
}

test "oil takes the place of bone, and the rest is flesh" {
  fresh = Whale { tonnes: 100, oiliness: 20 }.untouched()
  expect (fresh.left(:flesh), fresh.left(:bone), fresh.left(:oil)) == (530, 376, 94)
}

pub table Slider | label: Str            | low: Int | high: Int | unit: Str | low_word: Str | high_word: Str {
  size           | "Whale size"          | 10       | 150       | " tonnes" | "Minke"       | "Blue whale"
  oil            | "Oil in the bones"    | 10       | 80        | "%"       | "Chalky"      | "Dripping"
  oxygen         | "Oxygen in the water" | 5        | 100       | "%"       | "Stifling"    | "Bracing"
}

// No slider goes further than a whale can.
claim Tonnes.of(Slider.size.low) is not none and Tonnes.of(Slider.size.high) is not none
claim Oiliness.of(Slider.oil.low) is not none and Oiliness.of(Slider.oil.high) is not none
claim Oxygen.of(Slider.oxygen.low) is not none and Oxygen.of(Slider.oxygen.high) is not none

pub fn Whale.setting(self, slider: Slider) -> Int {
  // Every whale can be reached with the sliders.
  claim slider.low <= result <= slider.high

  match slider {
    :size => @tonnes
    :oil => @oiliness
    :oxygen => @oxygen
  }
}

pub fn Whale.adjusted(self, slider: Slider, setting: Int) -> Whale {
  require slider.low <= setting <= slider.high
  claim every other: Slider {
    result.setting(other) == (if other == slider { setting } else { @setting(other) })
  }

  match slider {
    :size => Whale { ..self, tonnes: setting }
    :oil => Whale { ..self, oiliness: setting }
    :oxygen => Whale { ..self, oxygen: setting }
  }
}
