import test_tabs { css, open_tab, wait }
import ./helpers {
  choose, drag_through, drag_to, listed, on_show, outline, play_out, press_try, teams_with_trophies,
  tenths, text_of,
}
import ./whale { Slider }

with test_tabs

test "the house whale and the sliders are free, and running the clock spends a try" {
  tab = open_tab("/")
  choose(tab, "Hold Your Breath")
  expect text_of(tab, ".bill") == "Bill 0 Par 67 Tries left 5"
  drag_to(tab, :year_50)
  expect text_of(tab, ".headline") == "Bone-boring worms win" and listed(tab) == []
  tab.type("Oxygen in the water", "30")
  expect text_of(tab, ".bill") == "Bill 60 Par 67 Tries left 5"
    and text_of(tab, ".clock") == "Touchdown"
  drag_to(tab, :year_50)
  expect text_of(tab, ".bill") == "Bill 60 Par 67 Tries left 4"
  expect listed(tab) == ["60 t, 50%, 30% | 60 | −2.1"]
  expect tab.texts(css(".change")) == ["−0.1", "−1.6", "−9.1", "+9.7"]
}

test "five tries lock the sliders, and can be replayed until the round starts again" {
  tab = open_tab("/")
  choose(tab, "Hold Your Breath")
  for oxygen in [30, 24] { play_out(tab, Whale { oxygen }) }
  expect text_of(tab, ".headline") == "Dead heat: hagfish and mats"
    and teams_with_trophies(tab) == []
  play_out(tab, Whale { oxygen: 7 })
  expect teams_with_trophies(tab) == [:mats]
  for oxygen in [19, 20] { play_out(tab, Whale { oxygen }) }
  five: List<Text> = [
    "60 t, 50%, 30% | 60 | −2.1",
    "60 t, 50%, 24% | 66 | ±0.0",
    "60 t, 50%, 7% | 83 | +10.6 | Bronze",
    "60 t, 50%, 19% | 71 | +1.6 | Silver",
    "60 t, 50%, 20% | 70 | +1.3 | Gold",
  ]
  expect listed(tab) == five and text_of(tab, ".bill") == "Bill 70 Par 67 Tries left 0"
  expect Slider.all.all(slider => tab.is_disabled(slider.label))

  tab.click("Replay")
  press_try(tab, 1)
  wait(2s)
  expect on_show(tab) == Whale { oxygen: 30 } and text_of(tab, ".clock") == "Touchdown"
  expect text_of(tab, "[aria-current=true] .cost") == "60"
  tab.click("Play")
  wait(1m)
  expect text_of(tab, ".clock") == "50 years"
  expect listed(tab) == five and outline(tab) == Whale { oxygen: 20 }

  tab.click("Start again")
  expect text_of(tab, ".bill") == "Bill 0 Par 67 Tries left 5"
  expect listed(tab) == [] and outline(tab) is none
  play_out(tab, Whale { oxygen: 8 })
  expect listed(tab) == ["60 t, 50%, 8% | 82 | +8.7 | Silver"]
}

test "a try that's cut short has no result, and costs nothing more to finish" {
  tab = open_tab("/")
  choose(tab, "Small Portions")
  tab.type("Whale size", "57")
  tab.type("Oil in the bones", "55")
  tab.click("Play")
  wait(1s)
  tab.type("Whale size", "58")
  wait(2s)
  expect text_of(tab, ".bill") == "Bill 62 Par 63 Tries left 4"
    and text_of(tab, ".clock") == "Touchdown"
  expect listed(tab) == ["57 t, 55%, 80% | 63"] and teams_with_trophies(tab) == []
  tab.type("Whale size", "57")
  drag_to(tab, :year_50)
  expect tenths(tab, ".score") == [202, 198, 201, 88]
  expect listed(tab) == ["57 t, 55%, 80% | 63 | +0.1 | Gold"]
}

test "a round earns its own team's trophy, and leaves free play's outline alone" {
  tab = open_tab("/")
  drag_to(tab, :year_50)
  drag_through(tab, :oxygen, [23])
  tab.pointer_up()
  tab.click("Bone-boring worms")
  choose(tab, "Leftovers")
  expect outline(tab) is none and teams_with_trophies(tab) == [:mats]
  play_out(tab, Whale { tonnes: 73, oiliness: 30, oxygen: 31 })
  tab.click("Back to free play")
  expect tab.is_checked("Bone-boring worms") and text_of(tab, ".clock") == "50 years"
  expect on_show(tab) == Whale { oxygen: 23 } and outline(tab) == Whale {}
  expect teams_with_trophies(tab) == [:bristles, :mats] and tab.count(css(".bill, .try")) == 0
}
