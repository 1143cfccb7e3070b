import test_tabs { BrowserTab, open_tab, wait }
import ./helpers { drag_to, drag_to_tick, survey, ten_years, text_of, time_slider }
import ./highlights
import ./meal { Meal }

test "every remark in the survey has time to be read, and none outstays an empty seabed" {
  for whale in survey() {
    dinner = Meal(whale)
    script = highlights.find(dinner)
    for i in 1..script.size {
      stretch = dinner.instants[script[i - 1].tick..script[i].tick]
      if stretch.is_empty() { continue }
      total = stretch.sum(now => step_length(script, now).ms())
      if stretch.any(now => now.ledger.remaining() == 0) {
        expect 1500 <= total <= 2000
      } else if stretch.size * 80 < 1500 {
        expect 1500 <= total < 1600
      } else {
        expect total == stretch.size * 80
      }
    }
  }
}

fn says(tab: BrowserTab, words: Str) -> Bool { text_of(tab, ".remark").contains(words) }

test "the touchdown is up for a second and a half, on Play and on Replay" with test_tabs {
  tab = open_tab("/")
  for button in ["Play", "Replay"] {
    tab.click(button)
    wait(1500ms)
    expect says(tab, "Whale down")
    wait(100ms)
    expect says(tab, "Hagfish away first")
    drag_to(tab, :year_50)
  }
}

test "the result comes three to four seconds after the first whale has gone" with test_tabs {
  tab = open_tab("/")
  drag_to_tick(tab, 280)
  tab.click("Play")
  while not says(tab, "Bone gone") { wait(5ms) }
  expect text_of(tab, ".clock") == "28 years, 3 months"
  wait(1500ms)
  expect says(tab, "Bone gone")
  wait(500ms)
  expect says(tab, "Ten years to go")
  wait(1500ms)
  expect says(tab, "Ten years to go")
  wait(300ms)
  expect says(tab, "Full time") and tab.is_visible("Replay")
}

test "Pause and dragging act at once, in the middle of a slow step" with test_tabs {
  tab = open_tab("/")
  tab.click("Play")
  wait(200ms)
  tab.click("Pause")
  wait(5s)
  expect text_of(tab, ".clock") == "Touchdown"
  tab.click("Play")
  wait(200ms)
  drag_to(tab, :year_10)
  expect text_of(tab, ".clock") == "10 years"
  wait(5s)
  expect tab.value(time_slider) == "{ten_years}"
}

test "a slider that brings the whale back brings back the usual pace" with test_tabs {
  tab = open_tab("/")
  drag_to(tab, :year_30)
  tab.click("Play")
  tab.type("Oxygen in the water", "15")
  wait(820ms)
  expect tab.value(time_slider) == "298"
}
