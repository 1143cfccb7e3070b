import test_tabs { css, open_tab, wait }
import ./helpers { drag_to, drag_to_tick, fifty_years, text_of }

test "the verdict waits for full time, and then follows the sliders" with test_tabs {
  tab = open_tab("/")
  drag_to(tab, :year_30)
  expect tab.count(css(".banner")) == 0
  drag_to(tab, :year_50)
  expect text_of(tab, ".headline") == "Bone-boring worms win"
  expect text_of(tab, ".detail") == "Your mats ate 8.0%, with 22.4% to beat. Try a little sabotage."
  tab.type("Oxygen in the water", "15")
  expect text_of(tab, ".headline") == "Your bacterial mats win!"
  expect text_of(tab, ".detail") == "Your mats ate 21.7%, and no rival got past 18.6%."
}

test "only a win at full time earns a trophy, which is counted once and kept" with test_tabs {
  tab = open_tab("/")
  tab.click("Hagfish")
  drag_to(tab, :year_1)
  drag_to(tab, :year_50)
  expect text_of(tab, ".tally") == "Won with 0 of 4"
  for tonnes in ["15", "60", "15"] { tab.type("Whale size", tonnes) }
  tab.reload()
  expect text_of(tab, ".tally") == "Won with 1 of 4"
  expect tab.texts(css(".choice:has(.trophy) b")) == ["Hagfish"]
}

test "a dead heat names both teams, and earns no trophy" with test_tabs {
  tab = open_tab("/")
  tab.click("Hagfish")
  tab.type("Oil in the bones", "70")
  tab.type("Oxygen in the water", "68")
  drag_to(tab, :year_50)
  expect text_of(tab, ".headline") == "Dead heat: hagfish and bristles"
  expect text_of(tab, ".detail") == "Your hagfish ate 19.9%. A nudge of a slider could settle it."
  expect tab.count(css(".leading")) == 2 and tab.count(css(".trophy")) == 0
}

test "backing the winner after the result earns its trophy, which is all that a reload keeps"
    with test_tabs {
  tab = open_tab("/")
  tab.type("Whale size", "15")
  drag_to(tab, :year_50)
  expect tab.count(css(".trophy")) == 0
  tab.click("Hagfish")
  expect text_of(tab, ".headline") == "Your hagfish win!"
  tab.reload()
  expect tab.texts(css(".choice:has(.trophy) b")) == ["Hagfish"]
  expect tab.texts(css(".reading")) == ["60 tonnes", "50%", "90%"]
  expect text_of(tab, ".clock") == "Touchdown" and tab.count(css(".outline")) == 0
}

test "two tabs that play at the same time keep each other's trophies" with test_tabs {
  (first, second) = (open_tab("/"), open_tab("/"))
  first.click("Bone-boring worms")
  second.type("Oxygen in the water", "15")
  for tab in [first, second] { drag_to_tick(tab, fifty_years - 2) }
  for tab in [first, second] { tab.click("Play") }
  wait(1s)
  first.reload()
  for tab in [first, second] {
    expect tab.texts(css(".choice:has(.trophy) b")) == ["Bone-boring worms", "Bacterial mats"]
  }
}
