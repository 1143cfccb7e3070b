// What each size of screen has in sight at once.
import test_tabs { css, open_tab }
import ./screens {
  expect_in_sight, mouse, open_after_five_tries, open_on, scroll_page, scroll_to, sideways_phone,
  to_the_foot, to_the_top, touch, upright_phone,
}

with test_tabs

test "the toy model notice and the pictures can be seen on every size of screen" {
  set_time_limit(2m)
  screen = each(
    touch(360, 740),
    touch(740, 360),
    touch(820, 1100),
    mouse(1280, 680),
    mouse(1280, 800),
    mouse(1920, 1080),
  )
  tab = open_on(screen)
  tab.set_reduced_motion(false)
  expect tab.is_visible("The numbers are a toy model.")
  for part in [".disclaimer b", ".carcass .scene", ".queue ul", ".lanes", ".remark"] {
    // Now that the test needs a layout, a click fails on something that's covered.
    tab.click(css(part))
    box = tab.bounding_box(css(part))
    expect box.width >= 100.0 and box.height >= 10.0
    expect box.x >= 0.0 and box.x + box.width <= F64(screen.width)
  }
}

test "a laptop shows the pictures and the timeline together, and a phone keeps the timeline near" {
  tab = open_tab("/")
  for (width, height) in [(1280, 720), (820, 1100), (360, 740)] {
    tab.resize(width, height)
    expect not tab.overflows_horizontally(css("html"))
    timeline = tab.bounding_box(css(".timeline"))
    expect timeline.y + timeline.height <= F64(height) + 1.0
  }
}

test "a phone has room for the pictures, the remark and the timeline at once" {
  phone = each(upright_phone, sideways_phone)
  tab = open_on(phone)
  scroll_to(tab, ".carcass")
  expect_in_sight(tab, phone, ".panel", 5)
  expect not tab.overflows_horizontally(css("html"))
}

test "an upright phone has room for the three sliders and the race at once" {
  tab = open_on(upright_phone)
  scroll_to(tab, ".race")
  expect_in_sight(tab, upright_phone, ".race, .slider, .timeline", 5)
}

test "an upright phone has room for the bill with the sliders and the race, and keeps the notice" {
  set_time_limit(2m)
  tab = open_after_five_tries(upright_phone)
  scroll_to(tab, "h1")
  expect_in_sight(tab, upright_phone, ".order, .picker, .carcass, .timeline", 4)
  scroll_to(tab, ".race")
  expect_in_sight(tab, upright_phone, ".race, .commentary, .slider, .bill, .timeline", 7)
  scroll_to(tab, ".disclaimer")
  expect_in_sight(tab, upright_phone, ".try, .disclaimer b, .timeline", 7)
}

test "a small laptop has the sliders, the bill, Play and the pictures in sight, however it scrolls" {
  set_time_limit(2m)
  laptop = mouse(1280, 650)
  tab = open_after_five_tries(laptop)
  tab.click("Stuck? Ask the coach")
  for distance in [to_the_top, to_the_foot] {
    scroll_page(tab, distance)
    expect_in_sight(tab, laptop, ".slider, .bill, .panel", 9)
  }

  expect_in_sight(tab, laptop, ".try, .disclaimer", 6)
}
