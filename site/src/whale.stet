// A whale and the water that it lands in, which is all that the three sliders set.
import ./ledger { Ledger }

pub type Tonnes = Int where 10 <= it <= 150

// The percentage of the skeleton that's oil.
pub type Oiliness = Int where 10 <= it <= 80

// The oxygen in the water, as a percentage of the most that it can hold.
pub type Oxygen = Int where 5 <= it <= 100

pub data Whale { tonnes: Tonnes = 60, oiliness: Oiliness = 50, oxygen: Oxygen = 90 }

// The whale as it lands. A bigger one needs a little more skeleton for its weight.
pub fn Whale.untouched(self) -> Ledger {
  skeleton = 460 + @tonnes / 10
  oil = skeleton * @oiliness / 100
  Ledger(skeleton - oil, oil)
}

test "oil takes the place of bone, and the rest is flesh" {
  fresh = Whale { tonnes: 100, oiliness: 20 }.untouched()
  expect (fresh.left(:flesh), fresh.left(:bone), fresh.left(:oil)) == (530, 376, 94)
}
