import test_tabs { BrowserTab, css, open_tab }
import ./helpers { drag_to, drag_to_tick, rig, tenths }
import ./whale { Whale }

with test_tabs

test "the flesh goes, then the scraps, and then the skeleton" {
  tab = open_tab("/")
  whole = tab.count(css(".flesh"))
  expect tab.texts(css(".larder li"))
    == ["Flesh 53.4%", "Scraps 0.0%", "Bone 23.3%", "Bone oil 23.3%"]
  expect tab.count(css(".diner, .crumb, .speck")) == 0

  // About a quarter of the flesh is left, though some of its pieces have shrunk.
  drag_to(tab, :year_1)
  expect tenths(tab, ".larder b") == [136, 185, 232, 232]
  expect whole / 4 <= tab.count(css(".flesh")) <= whole / 3
  expect tab.count(css(".crumb")) == 62 and tab.count(css(".speck")) == 13
  expect tab.count(css(".diner-hagfish")) == 5 and tab.count(css(".rib")) == 8

  drag_to(tab, :year_10)
  expect tab.count(css(".flesh, .crumb, .diner-hagfish, .diner-bristles")) == 0
  expect tab.count(css(".rib")) == 4 and tab.count(css(".diner-borers")) == 8

  drag_to(tab, :year_30)
  expect tenths(tab, ".larder b") == [0, 0, 0, 0]
  expect tab.count(css(".bone, .diner")) == 0
}

test "thin oxygen leaves the skeleton standing, with mats all round it" {
  tab = open_tab("/")
  tab.type("Oxygen in the water", "15")
  drag_to(tab, :year_30)
  expect tab.count(css(".rib")) == 8 and tab.count(css(".bubble")) == 3
  expect tab.count(css(".diner-mats")) == 7 and tab.count(css(".diner-borers")) == 1
}

test "borers who pile up plates while they gasp can be seen on the carcass" {
  tab = open_tab("/")
  rig(tab, Whale { tonnes: 10, oiliness: 24, oxygen: 16 })
  drag_to(tab, :year_50)
  expect tab.count(css(".team-borers .plate")) == 9
  expect tab.count(css(".diner-borers")) == 1
}

test "the whale grows with its size, and turns gold with its oil" {
  tab = open_tab("/")
  tab.type("Whale size", "125")
  expect tab.attribute(css(".whale"), "transform") == "scale(1.1) translate(-252 -160)"
  gold = css(".flesh [fill='var(--oil)']")
  before = tab.count(gold)
  tab.type("Oil in the bones", "80")
  expect tab.count(gold) > before
}

test "the gold core of a rib drains as the mats eat the oil" {
  tab = open_tab("/")
  tab.type("Oxygen in the water", "15")
  expect tab.count(css(".rib [stroke-width='4']")) == 8

  // A quarter of the bone has gone by the end, and one rib with it.
  drag_to(tab, :year_50)
  expect tab.count(css(".rib")) == 7 and tab.count(css(".rib [stroke-width='0']")) == 7
}

table Part | food: Food | selector: Str {
  body     | :flesh     | ".flesh"
  ribs     | :bone      | ".rib"
  spine    | :bone      | ".bone:not(.rib, :has(+ path))"
  skull    | :bone      | ".bone:has(+ path)"
}

// The total width of a part's pieces, or the total length of the ribs, which are dashed lines.
fn drawn_size(tab: BrowserTab, part: Part) -> F64 {
  count = tab.count(css(part.selector))
  if count == 0 { return 0.0 }
  if part != :ribs {
    return tab.bounding_boxes(css(part.selector)).sum(box => box.width)
  }

  List
    .filled_by(count, i => {
      dashes = tab.attribute(css(".rib:nth-of-type({i + 1})"), "stroke-dasharray") else ""
      dashes.cut(' ').0.to_float() else panic("a rib has no length")
    })
    .sum()
}

test "each part of the whale shrinks with its figure, and never grows back" {
  set_time_limit(2m)
  part = Part.all[each(0..Part.all.size)]
  tab = open_tab("/")
  tab.set_reduced_motion(true)
  (full_size, fresh) = (drawn_size(tab, part), tenths(tab, ".larder b")[Int(part.food)])
  var before = 1.0
  for tick in 8..=288 by 8 {
    drag_to_tick(tab, tick)
    share = F64(tenths(tab, ".larder b")[Int(part.food)]) / F64(fresh)
    drawn = drawn_size(tab, part) / full_size
    expect drawn <= before
    before = drawn

    // The bones take turns to go, so only the flesh keeps close to its figure throughout.
    if part == :body { expect (drawn - share).abs() < 0.1 }
    if share > 0.9 { expect drawn > 0.8 }
    if share < 0.1 { expect drawn < 0.5 }
  }

  expect before == 0.0
}
