import test_tabs { css, open_tab, wait }
import ./helpers {
  choose, drag_to, listed, on_show, outline, play_out, rail_middle, teams_with_trophies, text_of,
}
import ./pictures { expect_one_instant }
import ./teams { Team }
import ./whale { Slider, Whale }

with test_tabs

test "the menu has each special's team, par and lock" {
  tab = open_tab("/")
  tab.click("Today's specials")
  expect tab.texts(css(".dish :is(.title, .terms, .lock)")) == [
    "Hold Your Breath", "Bacterial mats · Par 67", "Whale size is locked",
    "Small Portions", "Hagfish · Par 63", "Oxygen in the water is locked",
    "Extra Grease", "Bacterial mats · Par 63", "Oxygen in the water is locked",
    "Thin Air", "Bone-boring worms · Par 79", "Oxygen in the water is locked",
    "Leftovers", "Bristle worms · Par 92", "Oil in the bones is locked",
    "All You Can Eat", "Hagfish · Par 89", "Whale size is locked",
  ]
}

test "opening the menu doesn't stop the clock" {
  tab = open_tab("/")
  drag_to(tab, :year_10)
  tab.click("Play")
  tab.click("Today's specials")

  // That's 25 steps of a quarter each.
  wait(2s)
  expect text_of(tab, ".clock") == "16 years, 3 months"
  tab.click("Close")
  expect tab.count(css(".board")) == 0 and text_of(tab, ".play") == "Pause"
}

test "choosing the special that's being played starts a fresh round, and keeps what was won" {
  tab = open_tab("/")
  choose(tab, "Hold Your Breath")
  play_out(tab, Whale { oxygen: 20 })
  choose(tab, "Hold Your Breath")
  expect on_show(tab) == Whale { oxygen: 90 } and text_of(tab, ".clock") == "Touchdown"
  expect listed(tab) == [] and outline(tab) is none
  expect text_of(tab, ".bill") == "Bill 0 Par 67 Tries left 5"
  expect teams_with_trophies(tab) == [:mats]
  tab.click("Today's specials")
  expect tab.texts(css(".best"))[0] == "Gold · Your best bill is 70"
}

test "each special starts on its house whale, paused at touchdown, with its team and slider locked" {
  houses: List<Text> = [
    "60 tonnes 50% 90%", "100 tonnes 35% 80%", "20 tonnes 40% 35%", "120 tonnes 60% 30%",
    "40 tonnes 30% 90%", "150 tonnes 50% 90%",
  ]
  tab = open_tab("/")
  for i, special in Special.all {
    drag_to(tab, :year_10)
    tab.click("Play")
    choose(tab, special.label)
    wait(2s)
    expect tab.texts(css(".reading")).join(" ") == houses[i] and outline(tab) is none
    expect text_of(tab, ".order h2") == special.label and text_of(tab, ".clock") == "Touchdown"
    expect tab.is_checked(special.team.label) and Team.all.all(team => tab.is_disabled(team.label))
    expect Slider.all.filter(slider => tab.is_disabled(slider.label)) == [special.locked]
    expect text_of(tab, ".slider-{special.locked.name} .lock") == "Locked"
    expect_one_instant(tab)
  }
}

test "neither the mouse nor the keys can change a special's team or its locked slider" {
  tab = open_tab("/")
  for key in ["tab", "enter", "tab", "enter"] { tab.press(key) }
  expect tab.is_focused("Today's specials")
  for control in ["Back to free play", "Oil in the bones"] {
    tab.press("tab")
    expect tab.is_focused(control)
  }

  // A test can't aim at a disabled control, so this aims at the box that each one fills.
  for box in [".slider-size .track", ".choice.team-bristles"] {
    tab.point_at(css(box), 20.0, rail_middle)
    tab.pointer_down()
    tab.pointer_up()
    tab.press("right")
  }

  expect on_show(tab).tonnes == 60 and tab.is_checked("Bacterial mats")
  tab.press_in("Back to free play", "enter")
  expect tab.is_focused("Today's specials") and tab.is_enabled("Whale size")
}

test "a slider stops a round's clock at touchdown, and an untried whale has a blank timeline" {
  tab = open_tab("/")
  choose(tab, "Hold Your Breath")
  expect tab.count(css(".bands polygon")) == 5
  tab.click("Play")
  wait(3s)
  tab.type("Oxygen in the water", "30")
  wait(3s)
  expect text_of(tab, ".clock") == "Touchdown" and tab.count(css(".bands svg")) == 0
  expect outline(tab) == Whale {}
  tab.click("Play")
  expect tab.count(css(".bands polygon")) == 5
}

test "free play that was running comes back paused, after any number of specials" {
  tab = open_tab("/")
  drag_to(tab, :year_10)
  tab.type("Whale size", "30")
  tab.click("Hagfish")
  tab.click("Play")
  for special in ["Thin Air", "Leftovers"] {
    choose(tab, special)
    tab.type("Whale size", "77")
    tab.click("Play")
    wait(2s)
  }

  tab.click("Back to free play")
  wait(2s)
  expect on_show(tab) == Whale { tonnes: 30 } and outline(tab) == Whale {}
  expect tab.is_checked("Hagfish") and text_of(tab, ".clock") == "10 years"
}
