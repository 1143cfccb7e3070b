// Nothing is cut off or run together, and no change of words moves a picture. With a larger default
// font, that's left to test/large-font.mjs.
import test_tabs { BrowserTab, css }
import ./helpers {
  busy_steps, choose, drag_to_tick, fifty_years, rig, spend_five_tries, time_slider,
}
import ./highlights
import ./meal { Meal }
import ./screens {
  all_screens, expect_apart_within, expect_in_sight, expect_to_hold, is_inside, mouse, open_on,
  places_on_page, scroll_page, to_the_top,
}
import ./whale { Whale }

with test_tabs

table Panel  | parts: Str {
  carcass    | "h2, .when, li"
  queue      | "h2, .when, .name, .doing"
  race       | "h2, .when, .score, .name, .change, .key"
  commentary | "h2, p"
  timeline   | ".play, .clock, .sum, .pennants, .track, .marks span"
  verdict    | ".headline, .detail, .receipt"
}

fn expect_legible(tab: BrowserTab, panel: Panel) {
  parts = tab.bounding_boxes(css(".{panel.name} :is({panel.parts})"))
  expect_apart_within(tab.bounding_box(css(".{panel.name}")), parts)
}

test "no words or figures are cut off or run together, on any screen" {
  set_time_limit(2m)
  tab = open_on(all_screens[each(0..all_screens.size)])

  // The first whale is left as an outline. The others have the longest speeds, times and remarks.
  drag_to_tick(tab, 1)
  for whale in [
    Whale { tonnes: 150, oiliness: 10, oxygen: 100 },
    Whale { tonnes: 40, oxygen: 15 },
  ] {
    rig(tab, whale)
    for tick in [0, 70, 100, 207, 268, 327, fifty_years - 1, fifty_years] {
      drag_to_tick(tab, tick)
      for panel in Panel.all {
        if panel != :verdict or tick == fifty_years { expect_legible(tab, panel) }
      }
    }
  }
}

test "the fastest gasping team's speed fits the queue, on any screen" {
  tab = open_on(all_screens[each(0..all_screens.size)])
  rig(tab, Whale { tonnes: 150, oiliness: 10, oxygen: 7 })
  drag_to_tick(tab, 19)
  expect tab.texts(css(".doing"))[0] == "Gasping, 5,165 kg a year"
  expect_legible(tab, :queue)
}

test "two fast eaters' speeds don't run together in a narrow window" {
  tab = open_on(mouse(360, 740))
  tab.type("Whale size", "150")
  drag_to_tick(tab, 70)
  speeds = tab.bounding_boxes(css(".doing"))
  expect not speeds[0].overlaps(speeds[1])
}

test "a long time on the clock doesn't push the track out of a narrow window" {
  tab = open_on(mouse(320, 640))
  drag_to_tick(tab, fifty_years - 1)
  track = tab.bounding_box(time_slider)
  expect track.x >= 0.0 and track.x + track.width <= 320.0
}

test "the busiest news fits its box, and moves no picture or slider, on any screen" {
  set_time_limit(2m)
  tab = open_on(all_screens[each(0..all_screens.size)])
  drag_to_tick(tab, 1)
  quiet = places_on_page(tab)
  for (whale, busy) in busy_steps {
    rig(tab, whale)

    // When the next news comes, a large screen keeps this as the earlier remark.
    next = highlights.find(Meal(whale)).first_where(told => told.tick > busy)?.tick else busy
    for tick in [busy, next] {
      drag_to_tick(tab, tick)
      expect_legible(tab, :commentary)
      expect is_inside(tab.bounding_box(css(".remark span")), tab.bounding_box(css(".remark")))
      expect places_on_page(tab) == quiet
    }
  }
}

test "nothing in a special or its menu is cut off, and no try moves a picture, on any screen" {
  set_time_limit(2m)
  screen = all_screens[each(0..all_screens.size)]
  tab = open_on(screen)
  choose(tab, "All You Can Eat")
  before = places_on_page(tab)
  spend_five_tries(tab)
  scroll_page(tab, to_the_top)
  expect places_on_page(tab) == before and not tab.overflows_horizontally(css("html"))
  expect_legible(tab, :verdict)
  expect_to_hold(tab, ".order", "h2, button")
  expect_to_hold(tab, ".rig", ".name, .reading, .bill span, .small-print, details")
  for row in 1..=5 {
    expect_to_hold(tab, "li:nth-child({row}) .try", "b, .settings, .cost, .medal")
  }

  tab.click("Today's specials")
  expect_in_sight(tab, screen, ".board", 1)
  expect not tab.overflows_horizontally(css(".board"))
  for row in 1..=6 {
    tab.press("tab")
    dish = "li:nth-child({row}) .dish"
    expect tab.is_focused(css(dish))
    expect_in_sight(tab, screen, dish, 1)
    expect_to_hold(tab, dish, ".portrait, .title, .terms, .lock, .best")
  }
}
