import test_tabs { BrowserTab, css, open_tab, wait }
import ./helpers { When, drag_to, handle_x, tenths, text_of, time_slider }
import ./pictures { expect_one_instant }

with test_tabs

// Each picture shows the instant that the controls ask for, the captions name the same time, and
// the carcass and the plates make one whale with the drift.
fn pictures_agree(tab: BrowserTab) -> Bool {
  expect_one_instant(tab)
  time = text_of(tab, ".clock")
  drifted = tenths(tab, ".sum span b")[1]
  tab.texts(css(".caption .when")) == [time, time, time]
    and tenths(tab, ".larder b").sum() + tenths(tab, ".score").sum() + drifted == 1000
}

test "the three pictures show the same instant, however the clock and the sliders move" {
  tab = open_tab("/")
  always(
    () => pictures_agree(tab),
    () => {
      tab.click("Play")
      wait(1s)
      tab.type("Whale size", "10")
      wait(500ms)
      for when in When.all.reversed() { drag_to(tab, when) }
    },
  )
}

test "the page says that its numbers are a toy model" {
  expect open_tab("/").is_visible("The numbers are a toy model.")
}

test "the timeline can be dragged past its end with a pointer, and stepped with the keys" {
  tab = open_tab("/")
  tab.point_at(time_slider, handle_x(tab, 0), 30.0)
  tab.pointer_down()
  tab.point_at(time_slider, tab.bounding_box(time_slider).width + 15.0, 30.0)
  expect text_of(tab, ".clock") == "50 years" and pictures_agree(tab)
  tab.pointer_up()
  tab.press("left")
  expect text_of(tab, ".clock") == "49 years, 9 months"
}

test "nothing that a person does at random breaks the page" {
  set_time_limit(2m)
  tab = open_tab("/")
  tab.run_random_steps(40)
  expect pictures_agree(tab)
}
