// Scrolls, taps and drags with a finger, in Chromium.
import test_tabs { BrowserTab, css, open_blank_tab, wait }
import ./helpers {
  choose, drag_to, listed, on_show, outline, position, teams_with_trophies, tenths, text_of,
  thumb_x, time_slider,
}
import ./whale { Slider, Whale }

with test_tabs

const touch_screens: List<(Int, Int)> = [(390, 700), (844, 390), (820, 700)]
const swipe_length = 144.0

fn open_on(screen: (Int, Int)) -> BrowserTab {
  tab = open_blank_tab()
  tab.add_touch_screen()
  tab.visit("/")
  tab.set_reduced_motion(true)
  tab.resize(screen.0, screen.1)
  tab
}

fn scrolled(tab: BrowserTab) -> F64 { -tab.bounding_box(css("main")).y }
fn scroll_to_top(tab: BrowserTab) { tab.scroll_by(css(".clock"), 0.0, -3000.0) }

// Swipes from a point of the target, straight down or, if `down` is negative, up. The page scrolls.
fn swipe(tab: BrowserTab, target: Str, x: F64, y: F64, down: F64) {
  before = scrolled(tab)
  tab.finger_down(target, x, y)
  tab.finger_move(target, x, y + down)
  tab.finger_up()
  expect (before - scrolled(tab)) / down > 0.5
}

fn swipe_up_from_timeline(tab: BrowserTab, part: Str, along: F64) {
  box = tab.bounding_box(css(".timeline {part}"))
  x = box.x + (box.width - 1.0) * along - tab.bounding_box(css(".timeline")).x
  y = box.y + box.height * 0.4 - tab.bounding_box(css(".timeline")).y
  swipe(tab, css(".timeline"), x, y, -swipe_length)
}

fn swipe_down_from_oil(tab: BrowserTab) {
  tab.scroll_by(css(".clock"), 0.0, tab.bounding_box(css(".race")).y.floor())
  swipe(tab, Slider.oil.label, 80.0 - tab.bounding_box(Slider.oil.label).x, 14.0, swipe_length)
}

fn hold_breath(screen: (Int, Int)) -> BrowserTab {
  tab = open_on(screen)
  choose(tab, "Hold Your Breath")
  tab.type("Oxygen in the water", "20")
  tab
}

fn is_untried(tab: BrowserTab) -> Bool {
  text_of(tab, ".clock") == "Touchdown"
    and tab.value(time_slider) == "0"
    and tab.count(css(".pennant, .bands svg, .try, .trophy, .medal")) == 0
    and text_of(tab, ".bill") == "Bill 70 Par 67 Tries left 5"
}

test "scrolling from the timeline spends no try, and shows and wins nothing" {
  set_time_limit(2m)
  tab = hold_breath(touch_screens[each(0..touch_screens.size)])
  for (part, along) in [(".track", 0.7), (".marks", 0.7), (".track", 1.0)] {
    scroll_to_top(tab)
    always(() => is_untried(tab), () => swipe_up_from_timeline(tab, part, along))
  }

  tab.click("Today's specials")
  expect tab.count(css(".board .medal")) == 0
}

test "a tap and a sideways drag still run the clock, and scrolling from a slider keeps the result" {
  set_time_limit(2m)
  tab = hold_breath((390, 700))
  scroll_to_top(tab)
  swipe_up_from_timeline(tab, ".track", 0.7)
  width = tab.bounding_box(time_slider).width
  twenty_years = 10.0 + (width - 20.0) * 248.0 / 368.0
  tab.finger_down(time_slider, twenty_years, 12.0)
  tab.finger_up()
  expect text_of(tab, ".clock") == "20 years" and text_of(tab, ".bill").ends_with("Tries left 4")

  tab.finger_down(time_slider, twenty_years, 12.0)
  tab.finger_move(time_slider, width, 12.0)
  expect tenths(tab, ".score") == [194, 154, 48, 207]
  tab.finger_up()
  expect listed(tab) == ["60 t, 50%, 20% | 70 | +1.3 | Gold"]

  swipe_down_from_oil(tab)
  expect position(tab, :oil) == 50 and text_of(tab, ".clock") == "50 years"
  expect text_of(tab, ".bill") == "Bill 70 Par 67 Tries left 4"
}

test "scrolling from a slider keeps the whale, and the attempt to beat" {
  set_time_limit(2m)
  tab = open_on((390, 700))
  drag_to(tab, :year_50)
  tab.type("Oxygen in the water", "15")
  swipe_down_from_oil(tab)
  expect on_show(tab) == Whale { oxygen: 15 } and outline(tab) == Whale {}
  expect text_of(tab, ".headline") == "Your bacterial mats win!"
  expect tab.texts(css(".change")) == ["−1.3", "−8.1", "−20.3", "+13.7"]

  tab.finger_down(Slider.size.label, thumb_x(tab, :size, 60), 14.0)
  tab.finger_move(Slider.size.label, thumb_x(tab, :size, 70), 14.0)
  tab.finger_up()
  expect on_show(tab) == Whale { tonnes: 70, oxygen: 15 } and outline(tab) == Whale { oxygen: 15 }
  expect tab.texts(css(".change")) == ["−0.7", "+0.2", "−0.2", "−0.2"]
}

test "scrolling from the timeline doesn't pause play" {
  set_time_limit(2m)
  tab = open_on((390, 700))
  tab.tap("Play")
  wait(1s)
  swipe_up_from_timeline(tab, ".track", 0.7)
  expect text_of(tab, ".play") == "Pause" and text_of(tab, ".clock") == "1 week"
  wait(600ms)
  expect text_of(tab, ".clock") == "2 weeks"
}
