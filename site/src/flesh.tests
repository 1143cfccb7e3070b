// These tests feel over the drawing with the pointer, since a bounding box has water in its
// corners.
import test_tabs { BoundingBox, BrowserTab, css, open_tab }
import ./helpers { drag_to_tick, rig }
import ./whale { Whale }

with test_tabs

// The flesh is drawn from its share alone. This whale is the largest, and loses it the most slowly.
fn open_at(tick: Int) -> BrowserTab {
  tab = open_tab("/")
  tab.set_reduced_motion(true)
  rig(tab, Whale { tonnes: 150, oiliness: 10, oxygen: 5 })
  drag_to_tick(tab, tick)
  tab
}

const stride = 4.0

// Whether unbroken flesh leads from the middle of a piece to a bone or to the seabed.
fn is_supported(tab: BrowserTab, piece: BoundingBox) -> Bool {
  (scene, seabed) = (tab.bounding_box(css(".scene")), tab.bounding_box(css(".mud")).y)
  var to_try: List<(Int, Int)> = [(0, 0)]
  var tried = Set<(Int, Int)>()
  while to_try.pop() is some((across, down)) {
    if tried.has((across, down)) { continue }
    tried.add((across, down))
    x = piece.x + piece.width / 2.0 + F64(across) * stride
    y = piece.y + piece.height * 0.6 + F64(down) * stride
    tab.point_at(css(".scene"), x - scene.x, y - scene.y)
    if tab.count(css(".flesh:hover, .bone:hover")) == 0 { continue }
    if y >= seabed or tab.count(css(".bone:hover")) > 0 { return true }
    to_try.extend([(across, down - 1), (across + 1, down), (across - 1, down), (across, down + 1)])
  }

  false
}

test "the tail is joined to the body at ten weeks" {
  set_time_limit(2m)
  tab = open_at(10)
  flukes = tab.bounding_box(css(".flesh:has(> [fill='var(--pink)'] + [fill='var(--sky)'])"))
  expect is_supported(tab, flukes)
}

test "the tail, the fins and the face never hang in the water" {
  set_time_limit(2m)
  tab = open_at(each(5, 14, 18, 24, 32, 70, 85))
  pieces = tab.bounding_boxes(css(".flesh:not([clip-path] *)"))
  expect pieces.filter(piece => not is_supported(tab, piece)) == []
}
