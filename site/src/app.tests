import test_tabs { BrowserTab, css, open_tab, wait }
import ./helpers { When, drag_to, tenths, text_of }

with test_tabs

// The captions name the same time, and the carcass and the plates make one whale with the drift.
fn pictures_agree(tab: BrowserTab) -> Bool {
  time = text_of(tab, ".clock")
  drifted = tenths(tab, ".sum span b")[1]
  tab.texts(css(".caption .when")) == [time, time, time]
    and tenths(tab, ".larder b").sum() + tenths(tab, ".score").sum() + drifted == 1000
}

test "the three pictures show the same instant, however the clock and the sliders move" {
  tab = open_tab("/")
  always(
    () => pictures_agree(tab),
    () => {
      tab.click("Play")
      wait(1s)
      tab.type("Whale size", "10")
      wait(500ms)
      for when in When.all.reversed() { drag_to(tab, when) }
    },
  )
}

test "the page says that its numbers are a toy model" {
  expect open_tab("/").is_visible("The numbers are a toy model.")
}
