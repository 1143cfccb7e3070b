import test_tabs { BrowserTab, css, open_blank_tab, open_tab, wait }
import ./helpers { When, drag_to, handle_x, tenths, text_of, time_slider }
import ./pictures { expect_one_instant }

with test_tabs

// Each picture shows the instant that the controls ask for, the captions name the same time, and
// the carcass and the plates make one whale with the drift.
fn pictures_agree(tab: BrowserTab) -> Bool {
  expect_one_instant(tab)
  time = text_of(tab, ".clock")
  drifted = tenths(tab, ".sum span b")[1]
  tab.texts(css(".caption .when")) == [time, time, time]
    and tenths(tab, ".larder b").sum() + tenths(tab, ".score").sum() + drifted == 1000
}

test "the three pictures show the same instant, however the clock and the sliders move" {
  tab = open_tab("/")
  always(
    () => pictures_agree(tab),
    () => {
      tab.click("Play")
      wait(1s)
      tab.type("Whale size", "10")
      wait(500ms)
      for when in When.all.reversed() { drag_to(tab, when) }
    },
  )
}

test "the page says that its numbers are a toy model" {
  expect open_tab("/").is_visible("The numbers are a toy model.")
}

test "the toy model notice and the pictures can be seen on every size of screen" {
  set_time_limit(2m)
  (width, height) =
    each((360, 740), (740, 360), (820, 1100), (1280, 680), (1280, 800), (1920, 1080))
  tab = open_blank_tab()
  if width < 1000 { tab.add_touch_screen() }
  tab.visit("/")
  tab.resize(width, height)
  expect tab.is_visible("The numbers are a toy model.")
  for part in [".disclaimer b", ".carcass .scene", ".queue ul", ".lanes", ".remark"] {
    // Now that the test needs a layout, a click fails on something that's covered.
    tab.click(css(part))
    box = tab.bounding_box(css(part))
    expect box.width >= 100.0 and box.height >= 10.0
    expect box.x >= 0.0 and box.x + box.width <= F64(width)
  }
}

test "a laptop shows the pictures and the timeline together, and a phone keeps the timeline near" {
  tab = open_tab("/")
  for (width, height) in [(1280, 720), (820, 1100), (360, 740)] {
    tab.resize(width, height)
    expect not tab.overflows_horizontally(css("html"))
    timeline = tab.bounding_box(css(".timeline"))
    expect timeline.y + timeline.height <= F64(height) + 1.0
  }
}

test "the timeline can be dragged past its end with a pointer, and stepped with the keys" {
  tab = open_tab("/")
  tab.point_at(time_slider, handle_x(tab, 0), 30.0)
  tab.pointer_down()
  tab.point_at(time_slider, tab.bounding_box(time_slider).width + 15.0, 30.0)
  expect text_of(tab, ".clock") == "50 years" and pictures_agree(tab)
  tab.pointer_up()
  tab.press("left")
  expect text_of(tab, ".clock") == "49 years, 9 months"
}

test "nothing that a person does at random breaks the page" {
  set_time_limit(2m)
  tab = open_tab("/")
  tab.run_random_steps(40)
  expect pictures_agree(tab)
}
