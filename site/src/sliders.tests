import test_tabs { BrowserTab, css, open_tab }
import ./helpers { drag_to }

// How far along a slider its thumb's middle is, at a setting.
fn thumb_x(tab: BrowserTab, slider: Slider, setting: Int) -> F64 {
  along = F64(setting - slider.low) / F64(slider.high - slider.low)
  11.0 + (tab.bounding_box(slider.label).width - 22.0) * along
}

// Takes a slider's thumb with the mouse, drags it through the settings, and keeps hold of it.
fn drag_through(tab: BrowserTab, slider: Slider, settings: [Int]) {
  start = tab.value(slider.label).to_int() else panic("a slider isn't at a whole number")
  tab.point_at(slider.label, thumb_x(tab, slider, start), 14.0)
  tab.pointer_down()
  for setting in settings {
    tab.point_at(slider.label, thumb_x(tab, slider, setting), 14.0)
  }
}

fn rings(tab: BrowserTab) -> List<Text> {
  Slider.all.filter_map(slider => {
    ring = css(".slider-{slider.name} .ring")
    if tab.count(ring) == 0 { none } else { some("{slider.name}: {tab.name_of(ring)}") }
  })
}

test "pressing a ring takes its slider back to the previous attempt" with test_tabs {
  tab = open_tab("/")
  drag_to(tab, :year_1)
  tab.type("Oil in the bones", "15")
  ring = tab.bounding_box(css(".ring"))
  track = tab.bounding_box(css(".slider-oil input"))
  tab.point_at(css(".slider-oil input"), ring.x + ring.width / 2.0 - track.x, track.height / 2.0)
  tab.pointer_down()
  tab.pointer_up()
  expect tab.value("Oil in the bones") == "50" and tab.count(css(".ring")) == 0
}

test "the oxygen slider isn't under the timeline when Tab reaches it" with test_tabs {
  tab = open_tab("/")
  tab.set_reduced_motion(true)
  tab.resize(667, 375)
  for _ in 0..4 { tab.press("tab") }
  expect tab.is_focused("Oxygen in the water")
  expect not tab.bounding_box("Oxygen in the water").overlaps(tab.bounding_box(css(".timeline")))
}

test "a whale that's settled on at fifty years is the outline for the next" with test_tabs {
  tab = open_tab("/")
  drag_to(tab, :year_50)
  drag_through(tab, :oxygen, [30, 15])
  expect tab.texts(css(".change")) == ["−1.3", "−8.1", "−20.3", "+13.7"]
  tab.pointer_up()
  expect tab.texts(css(".change")) == ["−1.3", "−8.1", "−20.3", "+13.7"]

  drag_through(tab, :oil, [70])
  tab.pointer_up()
  expect tab.texts(css(".change")) == ["±0.0", "±0.0", "−0.8", "+7.7"]
  expect rings(tab) == ["oil: It was 50%"]

  tab.click("Stuck? Ask the coach")
  tab.click("Rig it for me")
  expect tab.texts(css(".change")) == ["−1.4", "+0.3", "±0.0", "−2.4"]
  drag_through(tab, :size, [100])
  expect tab.texts(css(".reading")) == ["100 tonnes", "65%", "15%"]
  expect rings(tab) == ["size: It was 80 tonnes"]
}
