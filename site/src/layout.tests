// Measures the page in Chromium, on screens from a small phone to a desktop.
import test_tabs { BrowserTab, css, role, wait }
import ./helpers {
  borers_lead, bristles_lead, busy_steps, choose, drag_to, drag_to_tick, fifty_years, handle_x,
  play_out, rig, tenths, text_of, tick_on_show, time_slider, track_middle,
}
import ./highlights
import ./meal { Meal }
import ./screens {
  Screen, all_screens, expect_apart_within, expect_in_sight, expect_to_hold, is_inside, mouse,
  open_on, places_on_page, scroll_page, scroll_to, sideways_phone, to_the_foot, to_the_top, touch,
  upright_phone,
}
import ./whale { Whale }

with test_tabs

table Panel  | parts: Str {
  carcass    | "h2, .when, li"
  queue      | "h2, .when, .name, .doing"
  race       | "h2, .when, .score, .name, .change, .key"
  commentary | "h2, p"
  timeline   | ".play, .clock, .sum, .pennants, .track, .marks span"
  verdict    | ".headline, .detail, .receipt"
}

fn expect_legible(tab: BrowserTab, panel: Panel) {
  parts = tab.bounding_boxes(css(".{panel.name} :is({panel.parts})"))
  expect_apart_within(tab.bounding_box(css(".{panel.name}")), parts)
}

test "no words or figures are cut off or run together, on any screen" {
  set_time_limit(2m)
  tab = open_on(all_screens[each(0..all_screens.size)])

  // The first whale is left as an outline. The others have the longest speeds, times and remarks.
  drag_to_tick(tab, 1)
  for whale in [
    Whale { tonnes: 150, oiliness: 10, oxygen: 100 },
    Whale { tonnes: 40, oxygen: 15 },
  ] {
    rig(tab, whale)
    for tick in [0, 70, 100, 207, 268, 327, fifty_years - 1, fifty_years] {
      drag_to_tick(tab, tick)
      for panel in Panel.all {
        if panel != :verdict or tick == fifty_years { expect_legible(tab, panel) }
      }
    }
  }
}

test "the fastest gasping team's speed fits the queue, on any screen" {
  tab = open_on(all_screens[each(0..all_screens.size)])
  rig(tab, Whale { tonnes: 150, oiliness: 10, oxygen: 7 })
  drag_to_tick(tab, 19)
  expect tab.texts(css(".doing"))[0] == "Gasping, 5,165 kg a year"
  expect_legible(tab, :queue)
}

test "the busiest news fits its box, and moves no picture or slider, on any screen" {
  set_time_limit(2m)
  tab = open_on(all_screens[each(0..all_screens.size)])
  drag_to_tick(tab, 1)
  quiet = places_on_page(tab)
  for (whale, busy) in busy_steps {
    rig(tab, whale)

    // When the next news comes, a large screen keeps this as the earlier remark.
    next = highlights.find(Meal(whale)).first_where(told => told.tick > busy)?.tick else busy
    for tick in [busy, next] {
      drag_to_tick(tab, tick)
      expect_legible(tab, :commentary)
      expect is_inside(tab.bounding_box(css(".remark span")), tab.bounding_box(css(".remark")))
      expect places_on_page(tab) == quiet
    }
  }
}

test "Tab reaches every control, and brings it into sight, on any screen" {
  set_time_limit(2m)
  screen = all_screens[each(0..all_screens.size)]
  tab = open_on(screen)
  menu: List<Text> = [
    "Today's specials", "Bacterial mats", "Whale size", "Oil in the bones", "Oxygen in the water",
    "Stuck? Ask the coach", "Rig it for me",
  ]
  pennants = [bristles_lead, borers_lead].map(name => role(:button, name))
  for control in menu + ["Play", time_slider] + pennants {
    tab.press("tab")
    expect tab.is_focused(control)
    box = tab.bounding_box(control)
    expect is_inside(box, screen.window())
    expect box.overlaps(tab.bounding_box(css(".timeline"))) == not menu.has(control)
    if control == "Stuck? Ask the coach" { tab.press("enter") }
  }
}

test "using a phone's timeline doesn't scroll the pictures away" {
  tab = open_on(touch(360, 740))
  carcass = tab.bounding_box(css(".carcass"))
  for key in ["shift+tab", "shift+tab", "enter", "shift+tab", "right", "shift+tab"] {
    tab.press(key)
  }

  // That's one step after the bristles' pennant.
  expect tab.is_focused("Play") and tab.value(time_slider) == "150"
  expect tab.bounding_box(css(".carcass")) == carcass
}

test "a phone has room for the pictures, the remark and the timeline at once" {
  phone = each(upright_phone, sideways_phone)
  tab = open_on(phone)
  scroll_to(tab, ".carcass")
  expect_in_sight(tab, phone, ".panel", 5)
  expect not tab.overflows_horizontally(css("html"))
}

test "Play and Replay bring the pictures into sight on a phone, from above and from below" {
  phone = each(upright_phone, sideways_phone)
  tab = open_on(phone)
  tab.set_reduced_motion(each(true, false))
  expect_in_sight(tab, phone, ".play", 1)
  tab.tap("Play")
  expect_in_sight(tab, phone, ".panel", 5)

  // The second whale has an outline and changes to show.
  drag_to(tab, :year_50)
  tab.type("Oxygen in the water", "15")
  scroll_page(tab, to_the_foot)
  tab.tap("Replay")
  wait(2s)
  expect tab.count(css(".outline")) == 4 and tab.count(css(".change")) == 4
  expect_in_sight(tab, phone, ".panel", 5)
}

test "on a small phone held sideways, Play and Replay leave the race in sight" {
  phone = each(touch(667, 375), touch(640, 360))
  tab = open_on(phone)
  tab.tap("Play")
  expect_in_sight(tab, phone, ".race, .timeline", 2)
  drag_to(tab, :year_50)
  scroll_to(tab, ".rig")
  tab.tap("Replay")
  expect_in_sight(tab, phone, ".race, .timeline", 2)
}

// Phones either way up, down to what's left of the smallest under a browser's bars.
const phone_widths: List<Int> = [320, 360, 390, 430, 568, 640, 720, 721, 844, 932]
const phone_heights: List<Int> = [260, 320, 375, 430, 500, 560, 640, 700, 850]

test "on any phone, from anywhere on the page, Play shows the race, and the rest if there's room" {
  set_time_limit(2m)
  width = phone_widths[each(0..phone_widths.size)]
  tab = open_on(touch(width, 400))
  if width % 20 == 0 { choose(tab, "Hold Your Breath") }
  for height in phone_heights {
    if min(width, height) > 500 { continue }
    tab.resize(width, height)
    for from in [to_the_top, to_the_foot] {
      scroll_page(tab, from)
      tab.tap("Play")
      expect_in_sight(tab, touch(width, height), ".race, .timeline", 2)
      room = F64(height) - tab.bounding_box(css(".timeline")).height
      for (panels, count) in [(".carcass, .queue, .race", 3), (".panel:not(.timeline)", 4)] {
        boxes = tab.bounding_boxes(css(panels))
        bottom = boxes.map(box => box.y + box.height).max() else panic("no panels")
        if bottom - boxes[0].y + 2.0 <= room {
          expect_in_sight(tab, touch(width, height), "{panels}, .timeline", count + 1)
        }
      }

      tab.tap("Pause")
    }
  }
}

test "Pause scrolls nothing" {
  tab = open_on(upright_phone)
  tab.tap("Play")
  scroll_to(tab, ".race")
  sliders = tab.bounding_boxes(css(".slider"))
  tab.tap("Pause")
  expect tab.bounding_boxes(css(".slider")) == sliders
}

test "Play doesn't scroll Pause out of reach, in a window that's too short for the pictures" {
  screen = each(touch(320, 640), touch(667, 375), mouse(1280, 520))
  tab = open_on(screen)
  tab.click("Play")
  expect_in_sight(tab, screen, ".play", 1)
}

test "an upright phone has room for the three sliders and the race at once" {
  tab = open_on(upright_phone)
  scroll_to(tab, ".race")
  expect_in_sight(tab, upright_phone, ".race, .slider, .timeline", 5)
}

// These have the widest settings, bills and medals, and the last is a new best.
fn spend_five_tries(tab: BrowserTab) {
  for (oiliness, oxygen) in [(10, 100), (80, 5), (10, 5), (25, 15), (34, 17)] {
    play_out(tab, Whale { tonnes: 150, oiliness, oxygen })
  }
}

fn open_after_five_tries(screen: Screen) -> BrowserTab {
  tab = open_on(screen)
  choose(tab, "All You Can Eat")
  spend_five_tries(tab)
  tab
}

test "nothing in a special or its menu is cut off, and no try moves a picture, on any screen" {
  set_time_limit(2m)
  screen = all_screens[each(0..all_screens.size)]
  tab = open_on(screen)
  choose(tab, "All You Can Eat")
  before = places_on_page(tab)
  spend_five_tries(tab)
  scroll_page(tab, to_the_top)
  expect places_on_page(tab) == before and not tab.overflows_horizontally(css("html"))
  expect_legible(tab, :verdict)
  expect_to_hold(tab, ".order", "h2, button")
  expect_to_hold(tab, ".rig", ".name, .reading, .bill span, .small-print, details")
  for row in 1..=5 {
    expect_to_hold(tab, "li:nth-child({row}) .try", "b, .settings, .cost, .medal")
  }

  tab.click("Today's specials")
  expect_in_sight(tab, screen, ".board", 1)
  expect not tab.overflows_horizontally(css(".board"))
  for row in 1..=6 {
    tab.press("tab")
    dish = "li:nth-child({row}) .dish"
    expect tab.is_focused(css(dish))
    expect_in_sight(tab, screen, dish, 1)
    expect_to_hold(tab, dish, ".portrait, .title, .terms, .lock, .best")
  }
}

test "Tab reaches every control of a special, and brings it into sight" {
  set_time_limit(2m)
  screen = each(touch(320, 640), upright_phone, sideways_phone, mouse(1280, 650))
  tab = open_after_five_tries(screen)
  tab.focus("Today's specials")
  for control in [Text(".order button"), "summary", ".tries .link"]
      + List.filled_by(5, row => "li:nth-child({row + 1}) .try") {
    tab.press("tab")
    expect tab.is_focused(css(control))
    expect_in_sight(tab, screen, "{control}, .timeline", 2)
  }

  for key in ["shift+tab", "enter"] { tab.press(key) }
  expect tab.texts(css(".reading")) == ["150 tonnes", "25%", "15%"]
}

test "with five tries listed, Play brings the pictures into sight on a phone" {
  set_time_limit(2m)
  phone = each(upright_phone, sideways_phone)
  tab = open_after_five_tries(phone)
  for from in [to_the_top, to_the_foot] {
    tab.press_in(css("li:first-child .try"), "enter")
    scroll_page(tab, from)
    tab.tap("Play")
    expect_in_sight(tab, phone, ".panel", 5)
  }
}

test "an upright phone has room for the bill with the sliders and the race, and keeps the notice" {
  set_time_limit(2m)
  tab = open_after_five_tries(upright_phone)
  scroll_to(tab, "h1")
  expect_in_sight(tab, upright_phone, ".order, .picker, .carcass, .timeline", 4)
  scroll_to(tab, ".race")
  expect_in_sight(tab, upright_phone, ".race, .commentary, .slider, .bill, .timeline", 7)
  scroll_to(tab, ".disclaimer")
  expect_in_sight(tab, upright_phone, ".try, .disclaimer b, .timeline", 7)
}

test "a small laptop has the sliders, the bill, Play and the pictures in sight, however it scrolls" {
  set_time_limit(2m)
  laptop = mouse(1280, 650)
  tab = open_after_five_tries(laptop)
  tab.click("Stuck? Ask the coach")
  for distance in [to_the_top, to_the_foot] {
    scroll_page(tab, distance)
    expect_in_sight(tab, laptop, ".slider, .bill, .panel", 9)
  }

  expect_in_sight(tab, laptop, ".try, .disclaimer", 6)
}

// A search of every whale found none with more than two pennants, or with two closer than these.
const closest_pennants = Whale { tonnes: 60, oiliness: 10, oxygen: 100 }
const last_step_pennant = Whale { tonnes: 135, oiliness: 47, oxygen: 48 }

const pennant_size = 24.0

test "a pennant is big enough, covers nothing and moves nothing, on any screen" {
  set_time_limit(2m)
  tab = open_on(all_screens[each(0..all_screens.size)])
  rig(tab, Whale { oxygen: 24 })
  expect tab.count(css(".pennant")) == 0
  (places, height) = (places_on_page(tab), tab.bounding_box(css(".timeline")).height)
  for whale in [closest_pennants, last_step_pennant] {
    rig(tab, whale)
    boxes = tab.bounding_boxes(css(".pennant"))
    expect boxes.map(box => min(box.width, box.height) >= pennant_size) == [true, true]
    expect_to_hold(tab, ".timeline", ".pennant, .play, .clock, .sum, .future span, .marks span")
    expect_to_hold(tab, ".timeline", ".pennant, input")
    expect places_on_page(tab) == places and tab.bounding_box(css(".timeline")).height == height
  }
}

test "the handle lines up with a pennant, and a finger can have either, on any screen" {
  set_time_limit(2m)
  tab = open_on(all_screens[each(0..all_screens.size)])
  rig(tab, closest_pennants)
  for (team, tick) in [("bristles", 149), ("borers", 208)] {
    pennant = css(".pennant.team-{team}")

    // The handle is just past the pennant, as it is after a drag that missed.
    for (x, y) in [(1.0, 1.0), (pennant_size - 1.0, pennant_size - 1.0)] {
      drag_to_tick(tab, tick + 2)
      tab.finger_down(pennant, x, y)
      tab.finger_up()
      expect tab.value(time_slider) == "{tick}"
    }

    middle = tab.bounding_box(pennant).x + pennant_size / 2.0
    expect (tab.bounding_box(css(".future")).x - middle).abs() < 0.5
    handle = middle - tab.bounding_box(time_slider).x
    tab.finger_down(time_slider, handle, track_middle)
    expect (tick_on_show(tab) - tick).abs() <= 1
    tab.finger_move(time_slider, 0.0, track_middle)
    tab.finger_up()
    expect tab.value(time_slider) == "0"
  }
}

test "on a phone, Play brings both pennants into sight, and a tap stops the clock at one" {
  phone = each(upright_phone, sideways_phone)
  tab = open_on(phone)
  tab.tap("Play")
  wait(1s)
  expect_in_sight(tab, phone, ".panel", 5)
  expect_in_sight(tab, phone, ".pennant, .remark", 3)
  tab.tap(bristles_lead)
  wait(2s)
  expect text_of(tab, ".clock") == "5 years, 5 months" and text_of(tab, ".play") == "Play"
  expect tenths(tab, ".score") == [199, 200, 50, 13]
  expect_in_sight(tab, phone, ".panel", 5)
  expect tab.count(role(:tooltip)) == 0
}

test "a finger can drag a phone's thin track by the years below it" {
  tab = open_on(each(upright_phone, sideways_phone))
  below_the_track = 32.0
  tab.finger_down(time_slider, handle_x(tab, 0), below_the_track)
  tab.finger_move(time_slider, tab.bounding_box(time_slider).width, below_the_track)
  tab.finger_up()
  expect text_of(tab, ".clock") == "50 years"
}
