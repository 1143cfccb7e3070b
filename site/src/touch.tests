// Scrolls, taps and drags with a finger, in Chromium.
import random
import test_tabs { BrowserTab, css, wait }
import ./helpers {
  choose, drag_to, drag_with_finger, handle_x, listed, on_show, outline, position, rail_middle,
  tenths, text_of, tick_on_show, time_slider, track_middle, twenty_years,
}
import ./screens {
  Screen, open_on, scroll_page, scroll_to, scrolled, sideways_phone, to_the_top, touch,
  upright_phone,
}
import ./whale { Slider, Whale }

with test_tabs

const swipe_length = 144.0

// Swipes from a point of the target, straight down or, if `down` is negative, up. The page scrolls.
fn swipe(tab: BrowserTab, target: Str, x: F64, y: F64, down: F64) {
  before = scrolled(tab)
  tab.finger_down(target, x, y)
  tab.finger_move(target, x, y + down)
  tab.finger_up()
  expect (before - scrolled(tab)) / down > 0.5
}

fn swipe_up_from_timeline(tab: BrowserTab, part: Str, along: F64) {
  box = tab.bounding_box(css(".timeline {part}"))
  x = box.x + (box.width - 1.0) * along - tab.bounding_box(css(".timeline")).x
  y = box.y + box.height * 0.4 - tab.bounding_box(css(".timeline")).y
  swipe(tab, css(".timeline"), x, y, -swipe_length)
}

fn swipe_down_from_oil(tab: BrowserTab) {
  scroll_to(tab, ".race")
  x = 80.0 - tab.bounding_box(Slider.oil.label).x
  swipe(tab, Slider.oil.label, x, rail_middle, swipe_length)
}

fn hold_breath(screen: Screen) -> BrowserTab {
  tab = open_on(screen)
  choose(tab, "Hold Your Breath")
  tab.type("Oxygen in the water", "20")
  tab
}

fn is_untried(tab: BrowserTab) -> Bool {
  text_of(tab, ".clock") == "Touchdown"
    and tab.value(time_slider) == "0"
    and tab.count(css(".pennant, .bands svg, .try, .trophy, .medal")) == 0
    and text_of(tab, ".bill") == "Bill 70 Par 67 Tries left 5"
}

test "scrolling from the timeline spends no try, and shows and wins nothing" {
  set_time_limit(2m)
  tab = hold_breath(each(upright_phone, sideways_phone, touch(820, 700)))
  for (part, along) in [(".track", 0.7), (".marks", 0.7), (".track", 1.0)] {
    scroll_page(tab, to_the_top)
    always(() => is_untried(tab), () => swipe_up_from_timeline(tab, part, along))
  }

  tab.click("Today's specials")
  expect tab.count(css(".board .medal")) == 0
}

test "a tap and a sideways drag still run the clock, and scrolling from a slider keeps the result" {
  set_time_limit(2m)
  tab = hold_breath(upright_phone)
  scroll_page(tab, to_the_top)
  swipe_up_from_timeline(tab, ".track", 0.7)
  x = handle_x(tab, twenty_years)
  tab.finger_down(time_slider, x, track_middle)
  tab.finger_up()
  expect text_of(tab, ".clock") == "20 years" and text_of(tab, ".bill").ends_with("Tries left 4")

  tab.finger_down(time_slider, x, track_middle)
  tab.finger_move(time_slider, tab.bounding_box(time_slider).width, track_middle)
  expect tenths(tab, ".score") == [194, 154, 48, 207]
  tab.finger_up()
  expect listed(tab) == ["60 t, 50%, 20% | 70 | +1.3 | Gold"]

  swipe_down_from_oil(tab)
  expect position(tab, :oil) == 50 and text_of(tab, ".clock") == "50 years"
  expect text_of(tab, ".bill") == "Bill 70 Par 67 Tries left 4"
}

test "a finger that has gone 10 pixels sideways is still a tap, which counts as it lifts" {
  tab = hold_breath(upright_phone)
  x = handle_x(tab, twenty_years)
  tab.finger_down(time_slider, x, track_middle)
  tab.finger_move(time_slider, x + 10.0, track_middle)
  expect is_untried(tab)
  tab.finger_up()
  expect text_of(tab, ".clock") == "20 years" and text_of(tab, ".bill").ends_with("Tries left 4")
}

test "a finger that has gone 20 pixels sideways is dragging, before it lifts" {
  tab = hold_breath(upright_phone)
  x = handle_x(tab, twenty_years)
  tab.finger_down(time_slider, x, track_middle)
  tab.finger_move(time_slider, x + 20.0, track_middle)
  expect tick_on_show(tab) > twenty_years
  expect text_of(tab, ".bill").ends_with("Tries left 4")
}

test "a finger can drag a phone's thin track by the years below it" {
  tab = open_on(each(upright_phone, sideways_phone))
  below_the_track = 32.0
  tab.finger_down(time_slider, handle_x(tab, 0), below_the_track)
  tab.finger_move(time_slider, tab.bounding_box(time_slider).width, below_the_track)
  tab.finger_up()
  expect text_of(tab, ".clock") == "50 years"
}

test "scrolling from a slider keeps the whale, and the outline" {
  set_time_limit(2m)
  tab = open_on(upright_phone)
  drag_to(tab, :year_50)
  tab.type("Oxygen in the water", "15")
  swipe_down_from_oil(tab)
  expect on_show(tab) == Whale { oxygen: 15 } and outline(tab) == Whale {}
  expect text_of(tab, ".headline") == "Your bacterial mats win!"
  expect tab.texts(css(".change")) == ["−1.3", "−8.1", "−20.3", "+13.7"]

  drag_with_finger(tab, :size, 70)
  tab.finger_up()
  expect on_show(tab) == Whale { tonnes: 70, oxygen: 15 } and outline(tab) == Whale { oxygen: 15 }
  expect tab.texts(css(".change")) == ["−0.7", "+0.2", "−0.2", "−0.2"]
}

test "scrolling from the timeline doesn't pause play" {
  set_time_limit(2m)
  tab = open_on(upright_phone)
  tab.tap("Play")
  wait(1s)
  swipe_up_from_timeline(tab, ".track", 0.7)
  expect text_of(tab, ".play") == "Pause" and text_of(tab, ".clock") == "1 week"
  wait(600ms)
  expect text_of(tab, ".clock") == "2 weeks"
}

// In the second and third, the whale on show isn't an attempt yet.
type Scene = playing | rigged_at_ten_years | keyed_at_fifty_years | untried | finished_try

fn open_at(scene: Scene, browser: Str) -> BrowserTab {
  tab = open_on(upright_phone, browser: browser)
  match scene {
    :playing => tab.tap("Play")
    :rigged_at_ten_years => {
      drag_to(tab, :year_10)
      tab.type("Oil in the bones", "70")
    }
    :keyed_at_fifty_years => {
      drag_to(tab, :year_50)
      tab.press_in("Oil in the bones", "right")
    }
    :untried | :finished_try => {
      choose(tab, "Hold Your Breath")
      tab.type("Oxygen in the water", "20")
      if scene == :finished_try { drag_to(tab, :year_50) }
    }
  }

  tab
}

// Whatever can be pressed or moved, including any control that's added later.
const controls = "input, button, summary"

test "a swipe from any control scrolls, and leaves the game as it is in a browser that's left alone" {
  set_time_limit(3m)
  scene = Scene.all[each(0..Scene.all.size)]
  var dice = random.new(Int(scene))
  (tab, untouched) = (open_at(scene, "swipes"), open_at(scene, "rests"))
  (page, window) = (css("main"), upright_phone.window())
  for i in 0..tab.bounding_boxes(css(controls)).size {
    scroll_page(tab, to_the_top)
    scroll_page(tab, (tab.bounding_boxes(css(controls))[i].y - window.height / 2.0).floor())
    (box, before) = (tab.bounding_boxes(css(controls))[i], scrolled(tab))
    x = box.x + 1.0 + (box.width - 2.0) * dice.float()
    y = box.y + before + 1.0 + (box.height - 2.0) * dice.float()
    has_room_below = tab.bounding_box(page).height - before > window.height + swipe_length
    down = if has_room_below { -min(swipe_length, box.y) } else { swipe_length }
    always(
      () => tab.screen() == untouched.screen(),
      () => {
        // A finger wobbles as it lands, and seldom goes quite straight.
        tab.finger_down(page, x, y)
        tab.finger_move(page, x + 12.0 * dice.float() - 6.0, y)
        end = (x + down * (dice.float() - 0.5)).clamp(0.0, window.width - 1.0)
        tab.finger_move(page, end, y + down)
        if dice.below(4) == 0 { tab.cancel_touch() } else { tab.finger_up() }
      },
    )

    expect (before - scrolled(tab)) / down > 0.5
  }

  // An attempt only shows once there's another whale for it to be the outline of.
  for browser in [tab, untouched] { browser.press_in("Oil in the bones", "right") }
  expect tab.screen() == untouched.screen()
}

test "a swipe at any slant, even one that turns, either scrolls or drags" {
  set_time_limit(3m)
  (slider, turns) = (each(time_slider, Slider.oil.label), each(false, true))
  tab = open_on(upright_phone)
  for degrees in [0, 30, 44, 45, 46, 60, 90, 120, 134, 136, 180, 200, 224, 226, 270, 314, 316] {
    tab.type(slider, "10")

    // Here the sliders are clear of the timeline, and the page can go either way.
    scroll_page(tab, 450.0 - scrolled(tab))
    before = scrolled(tab)
    angle = F64(degrees) * 3.141592653589793 / 180.0

    // The timeline is at the very foot of the window, so its swipes all go up.
    (across, up) =
      (angle.cos(), if slider == time_slider { angle.sin().abs() } else { angle.sin() })
    tab.finger_down(slider, 200.0, rail_middle)
    tab.finger_move(slider, 200.0 + 80.0 * across, rail_middle - 80.0 * up)
    if turns { tab.finger_move(slider, 330.0, -130.0) }
    tab.finger_up()
    is_drag = tab.value(slider) != "10"
    expect is_drag == (scrolled(tab) == before)
    expect degrees == 45 or is_drag == (across.abs() > up.abs())
  }
}

test "a finger that lands on the timeline while another is scrolling spends no try" {
  tab = hold_breath(upright_phone)
  scroll_page(tab, to_the_top)
  always(
    () => is_untried(tab),
    () => {
      tab.finger_down(css(".carcass"), 100.0, 100.0)
      tab.finger_move(css(".carcass"), 100.0, 0.0)
      tab.finger_down(time_slider, 200.0, track_middle, finger: 2)
      tab.finger_move(time_slider, 260.0, -40.0, finger: 2)
      for finger in [2, 1] { tab.finger_up(finger: finger) }
    },
  )

  tab.tap(time_slider)
  expect text_of(tab, ".bill").ends_with("Tries left 4")
}

test "two fingers that swipe up from the timeline together spend no try" {
  tab = hold_breath(upright_phone)
  always(
    () => is_untried(tab),
    () => {
      for finger in [1, 2] {
        tab.finger_down(time_slider, 100.0 * F64(finger), track_middle, finger: finger)
      }

      for finger in [1, 2] {
        tab.finger_move(time_slider, 100.0 * F64(finger), -60.0, finger: finger)
      }

      for finger in [1, 2] { tab.finger_up(finger: finger) }
    },
  )

  tab.tap(time_slider)
  expect text_of(tab, ".bill").ends_with("Tries left 4")
}

test "a slider that was locked under a finger is safe to scroll from in the next round" {
  set_time_limit(2m)
  tab = hold_breath(upright_phone)
  for oxygen in 21..=24 {
    drag_to(tab, :year_1)
    tab.type("Oxygen in the water", "{oxygen}")
  }

  drag_with_finger(tab, :oil, 70)
  tab.finger_down(time_slider, 200.0, track_middle, finger: 2)
  tab.finger_up(finger: 2)
  expect tab.is_disabled(Slider.oil.label)
  tab.finger_up()

  tab.click("Start again")
  swipe_down_from_oil(tab)
  expect position(tab, :oil) == 50
  tab.press_in(Slider.oil.label, "right")
  expect position(tab, :oil) == 51
}
