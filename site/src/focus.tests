// The keys reach every control, and the one that has the focus is in sight.
import test_tabs { css, role }
import ./helpers { borers_lead, bristles_lead, time_slider }
import ./screens {
  all_screens, expect_in_sight, is_inside, mouse, open_after_five_tries, open_on, sideways_phone,
  touch, upright_phone,
}

with test_tabs

test "Tab reaches every control, and brings it into sight, on any screen" {
  set_time_limit(2m)
  tried = all_screens + [mouse(667, 375)]
  screen = tried[each(0..tried.size)]
  tab = open_on(screen)
  menu: List<Text> = [
    "Today's specials", "Bacterial mats", "Whale size", "Oil in the bones", "Oxygen in the water",
    "Stuck? Ask the coach", "Rig it for me",
  ]
  pennants = [bristles_lead, borers_lead].map(name => role(:button, name))
  for control in menu + ["Play", time_slider] + pennants {
    tab.press("tab")
    expect tab.is_focused(control)
    box = tab.bounding_box(control)
    expect is_inside(box, screen.window())
    expect box.overlaps(tab.bounding_box(css(".timeline"))) == not menu.has(control)
    if control == "Stuck? Ask the coach" { tab.press("enter") }
  }
}

test "Tab reaches every control of a special, and brings it into sight" {
  set_time_limit(2m)
  screen = each(touch(320, 640), upright_phone, sideways_phone, mouse(1280, 650))
  tab = open_after_five_tries(screen)
  tab.focus("Today's specials")
  for control in [Text(".order button"), "summary", ".tries .link"]
      + List.filled_by(5, row => "li:nth-child({row + 1}) .try") {
    tab.press("tab")
    expect tab.is_focused(css(control))
    expect_in_sight(tab, screen, "{control}, .timeline", 2)
  }

  for key in ["shift+tab", "enter"] { tab.press(key) }
  expect tab.texts(css(".reading")) == ["150 tonnes", "25%", "15%"]
}

test "using a phone's timeline doesn't scroll the pictures away" {
  tab = open_on(touch(360, 740))
  carcass = tab.bounding_box(css(".carcass"))
  for key in ["shift+tab", "shift+tab", "enter", "shift+tab", "right", "shift+tab"] {
    tab.press(key)
  }

  // That's one step after the bristles' pennant.
  expect tab.is_focused("Play") and tab.value(time_slider) == "150"
  expect tab.bounding_box(css(".carcass")) == carcass
}
