import test_tabs { css, open_tab }
import ./helpers { drag_to }

test "pressing a ring takes its slider back to the previous attempt" with test_tabs {
  tab = open_tab("/")
  drag_to(tab, :year_1)
  tab.type("Oil in the bones", "15")
  ring = tab.bounding_box(css(".ring"))
  track = tab.bounding_box(css(".slider-oil input"))
  tab.point_at(css(".slider-oil input"), ring.x + ring.width / 2.0 - track.x, track.height / 2.0)
  tab.pointer_down()
  tab.pointer_up()
  expect tab.value("Oil in the bones") == "50" and tab.count(css(".ring")) == 0
}

test "the oxygen slider isn't under the timeline when Tab reaches it" with test_tabs {
  tab = open_tab("/")
  tab.set_reduced_motion(true)
  tab.resize(667, 375)
  for _ in 0..4 { tab.press("tab") }
  expect tab.is_focused("Oxygen in the water")
  expect not tab.bounding_box("Oxygen in the water").overlaps(tab.bounding_box(css(".timeline")))
}
