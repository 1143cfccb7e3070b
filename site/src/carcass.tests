import test_tabs { css, open_tab }
import ./helpers { drag_to, rig, tenths }
import ./whale { Whale }

with test_tabs

test "the flesh goes, then the scraps, and then the skeleton" {
  tab = open_tab("/")
  whole = tab.count(css(".flesh"))
  expect tab.texts(css(".larder li"))
    == ["Flesh 53.4%", "Scraps 0.0%", "Bone 23.3%", "Bone oil 23.3%"]
  expect tab.count(css(".diner, .crumb, .speck")) == 0

  // About a quarter of the flesh is left, though some of its pieces have shrunk.
  drag_to(tab, :year_1)
  expect tenths(tab, ".larder b") == [136, 185, 232, 232]
  expect whole / 4 <= tab.count(css(".flesh")) <= whole / 3
  expect tab.count(css(".crumb")) == 62 and tab.count(css(".speck")) == 13
  expect tab.count(css(".diner-hagfish")) == 5 and tab.count(css(".rib")) == 8

  drag_to(tab, :year_10)
  expect tab.count(css(".flesh, .crumb, .diner-hagfish, .diner-bristles")) == 0
  expect tab.count(css(".rib")) == 4 and tab.count(css(".diner-borers")) == 8

  drag_to(tab, :year_30)
  expect tenths(tab, ".larder b") == [0, 0, 0, 0]
  expect tab.count(css(".bone, .diner")) == 0
}

test "thin oxygen leaves the skeleton standing, with mats all round it" {
  tab = open_tab("/")
  tab.type("Oxygen in the water", "15")
  drag_to(tab, :year_30)
  expect tab.count(css(".rib")) == 8 and tab.count(css(".bubble")) == 3
  expect tab.count(css(".diner-mats")) == 7 and tab.count(css(".diner-borers")) == 1
}

test "borers who pile up plates while they gasp can be seen on the carcass" {
  tab = open_tab("/")
  rig(tab, Whale { tonnes: 10, oiliness: 24, oxygen: 16 })
  drag_to(tab, :year_50)
  expect tab.count(css(".team-borers .plate")) == 9
  expect tab.count(css(".diner-borers")) == 1
}

test "the whale grows with its size, and turns gold with its oil" {
  tab = open_tab("/")
  tab.type("Whale size", "125")
  expect tab.attribute(css(".whale"), "transform") == "scale(1.1) translate(-252 -160)"
  gold = css(".flesh [fill='var(--oil)']")
  before = tab.count(gold)
  tab.type("Oil in the bones", "80")
  expect tab.count(gold) > before
}

test "the gold core of a rib drains as the mats eat the oil" {
  tab = open_tab("/")
  tab.type("Oxygen in the water", "15")
  expect tab.count(css(".rib [stroke-width='4']")) == 8

  // A quarter of the bone has gone by the end, and one rib with it.
  drag_to(tab, :year_50)
  expect tab.count(css(".rib")) == 7 and tab.count(css(".rib [stroke-width='0']")) == 7
}
