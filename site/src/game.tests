import test_tabs { css, open_tab }
import ./helpers { When, drag_to, drag_to_tick, outline }
import ./whale { Whale }

with test_tabs

test "pressing Play records an attempt" {
  tab = open_tab("/")
  tab.click("Play")
  tab.type("Whale size", "30")
  expect outline(tab) == Whale { tonnes: 60 }
}

test "pressing Pause records the whale that was rigged during play" {
  tab = open_tab("/")
  tab.click("Play")
  tab.type("Whale size", "100")
  tab.click("Pause")
  expect outline(tab) == Whale { tonnes: 60 }
  tab.type("Whale size", "30")
  expect outline(tab) == Whale { tonnes: 100 }
}

test "backing a team, or having the coach rig the whale before fifty years, records no attempt" {
  tab = open_tab("/")
  tab.click("Hagfish")
  tab.click("Stuck? Ask the coach")
  tab.click("Rig it for me")
  tab.type("Whale size", "30")
  expect tab.count(css(".outline, .ring")) == 0
}

// With only three whales, a session often comes back to one that it has played.
table Catch | tonnes: Int {
  small     | 30
  first     | 60
  large     | 100
}

type Step = resize(Catch) | press_button | drag(When)
type Steps = List<Step> where it.size <= 10

test "the outline is the last other whale that was played or settled on" (steps: Steps) {
  tab = open_tab("/")
  var tonnes = 60, is_over = false, history = List<Int>()
  for step in steps {
    match step {
      :resize(size) => {
        tonnes = size.tonnes
        tab.type("Whale size", "{tonnes}")
      }
      :press_button => tab.click(css(".play"))
      :drag(when) => {
        // A slider says nothing when it's set to where it already is.
        drag_to_tick(tab, 1)
        drag_to(tab, when)
      }
    }

    if step is not :resize(_) { is_over = step == :drag(:year_50) }
    if step is not :resize(_) or is_over { history.push(tonnes) }
    outline_tonnes = history.last_where(other => other != tonnes)
    expect outline(tab) == outline_tonnes.map(other => Whale { tonnes: other })
  }
}
