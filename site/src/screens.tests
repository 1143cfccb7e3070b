// Helpers for the tests that measure the page in Chromium.
import test_tabs { BoundingBox, BrowserTab, css, open_blank_tab }
import ./helpers { choose, spend_five_tries }

// A touch screen gets larger type and taller controls.
pub data Screen { width: Int, height: Int, has_touch: Bool }

pub fn touch(width: Int, height: Int) -> Screen { Screen { width, height, has_touch: true } }
pub fn mouse(width: Int, height: Int) -> Screen { Screen { width, height, has_touch: false } }

pub fn Screen.window(self) -> BoundingBox {
  BoundingBox { x: 0.0, y: 0.0, width: F64(@width), height: F64(@height) }
}

// Most of these are just past a breakpoint, where a layout has the least room.
pub const all_screens: List<Screen> = [
  touch(320, 640), touch(360, 740), touch(375, 667), touch(390, 700), touch(667, 375),
  touch(721, 360), touch(844, 390), mouse(721, 900), mouse(1061, 700), mouse(1201, 771),
  mouse(1600, 900),
]

// These two have room for all the panels at once.
pub const upright_phone = touch(390, 700)
pub const sideways_phone = touch(844, 390)

pub fn open_on(screen: Screen, browser: Str = "tab") -> BrowserTab {
  tab = open_blank_tab(browser: browser)
  if screen.has_touch { tab.add_touch_screen() }
  tab.visit("/")
  tab.set_reduced_motion(true)
  tab.resize(screen.width, screen.height)
  tab
}

pub fn open_after_five_tries(screen: Screen) -> BrowserTab {
  tab = open_on(screen)
  choose(tab, "All You Can Eat")
  spend_five_tries(tab)
  tab
}

// A test can only turn the wheel over an element. Any would do that has no scrolling of its own,
// and the clock is one that every layout keeps near at hand.
pub fn scroll_page(tab: BrowserTab, down: F64) { tab.scroll_by(css(".clock"), 0.0, down) }

// These are further than the page can go on any screen.
pub const to_the_top = -3000.0
pub const to_the_foot = 3000.0

pub fn scroll_to(tab: BrowserTab, selector: Str) {
  scroll_page(tab, tab.bounding_box(css(selector)).y.floor())
}

pub fn scrolled(tab: BrowserTab) -> F64 { -tab.bounding_box(css("main")).y }

// Where the pictures, the commentary and the sliders are, however far the page has scrolled.
pub fn places_on_page(tab: BrowserTab) -> List<BoundingBox> {
  down = scrolled(tab)
  tab.bounding_boxes(css(".panel:not(.timeline), .slider"))
    .map(box => BoundingBox { ..box, y: box.y + down })
}

pub fn is_inside(inner: BoundingBox, outer: BoundingBox) -> Bool {
  outer.x <= inner.x
    and inner.x + inner.width <= outer.x + outer.width
    and outer.y <= inner.y
    and inner.y + inner.height <= outer.y + outer.height
}

// Each box is wholly inside the frame, and clear of the others.
pub fn expect_apart_within(frame: BoundingBox, boxes: [BoundingBox]) {
  expect boxes.filter(box => not is_inside(box, frame)) == []
  for i, box in boxes { expect boxes[..i].filter(other => other.overlaps(box)) == [] }
}

// There are `count` matches, which are apart and in the window.
pub fn expect_in_sight(tab: BrowserTab, screen: Screen, selector: Str, count: Int) {
  boxes = tab.bounding_boxes(css(selector))
  expect boxes.size == count
  expect_apart_within(screen.window(), boxes)
}

// An element holds several parts apart, and nothing spills out of its sides.
pub fn expect_to_hold(tab: BrowserTab, frame: Str, parts: Str) {
  boxes = tab.bounding_boxes(css("{frame} :is({parts})"))
  expect boxes.size > 1 and not tab.overflows_horizontally(css(frame))
  expect_apart_within(tab.bounding_box(css(frame)), boxes)
}
