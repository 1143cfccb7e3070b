import test_tabs { BrowserTab, css, open_tab, wait }
import ./helpers {
  drag_through, drag_to, drag_to_tick, drag_with_finger, fifty_years, on_show, outline, position,
  rail_middle, thumb_x, twenty_years,
}
import ./whale { Whale }

test "pressing a ring takes its slider back to the outline" with test_tabs {
  tab = open_tab("/")
  drag_to(tab, :year_1)
  tab.type("Oil in the bones", "15")
  ring = tab.bounding_box(css(".ring"))
  track = tab.bounding_box(css(".slider-oil input"))
  tab.point_at(css(".slider-oil input"), ring.x + ring.width / 2.0 - track.x, track.height / 2.0)
  tab.pointer_down()
  tab.pointer_up()
  expect tab.value("Oil in the bones") == "50" and tab.count(css(".ring")) == 0
}

test "a whale that's settled on at fifty years is the outline for the next" with test_tabs {
  tab = open_tab("/")
  drag_to(tab, :year_50)
  drag_through(tab, :oxygen, [30, 15])
  expect tab.texts(css(".change")) == ["−1.3", "−8.1", "−20.3", "+13.7"]
  tab.pointer_up()
  expect tab.texts(css(".change")) == ["−1.3", "−8.1", "−20.3", "+13.7"]

  drag_through(tab, :oil, [70])
  tab.pointer_up()
  expect tab.texts(css(".change")) == ["±0.0", "±0.0", "−0.8", "+7.7"]
  expect on_show(tab) == Whale { oiliness: 70, oxygen: 15 } and outline(tab) == Whale { oxygen: 15 }

  tab.click("Stuck? Ask the coach")
  tab.click("Rig it for me")
  expect tab.texts(css(".change")) == ["−1.4", "+0.3", "±0.0", "−2.4"]
  drag_through(tab, :size, [100])
  expect tab.texts(css(".reading")) == ["100 tonnes", "65%", "15%"]
  expect outline(tab) == Whale { tonnes: 80, oiliness: 65, oxygen: 15 }
}

test "key presses in a row are one drag, which ends when the slider is left" with test_tabs {
  tab = open_tab("/")
  drag_to(tab, :year_50)
  for _ in 0..5 { tab.press_in(Slider.oxygen.label, "left") }
  expect on_show(tab) == Whale { oxygen: 85 } and outline(tab) == Whale {}
  expect tab.texts(css(".change")) == ["±0.0", "±0.0", "−0.1", "+0.2"]
  tab.press("shift+tab")
  expect on_show(tab) == Whale { oxygen: 85 } and outline(tab) == Whale {}
  tab.press("right")
  expect outline(tab) == Whale { oxygen: 85 }
}

test "letting go at twenty years records nothing" with test_tabs {
  tab = open_tab("/")
  drag_to_tick(tab, twenty_years)
  drag_through(tab, :oxygen, [15])
  tab.pointer_up()
  drag_through(tab, :oil, [70])
  tab.pointer_up()
  expect on_show(tab) == Whale { oiliness: 70, oxygen: 15 } and outline(tab) == Whale {}
}

test "a whale that a drag is passing as the clock runs out is no attempt" with test_tabs {
  tab = open_tab("/")
  drag_to_tick(tab, fifty_years - 8)
  tab.click("Play")
  drag_through(tab, :oxygen, [30])
  wait(3s)
  expect tab.is_visible("Replay")
  tab.point_at(Slider.oxygen.label, thumb_x(tab, :oxygen, 15), rail_middle)
  tab.pointer_up()
  expect on_show(tab) == Whale { oxygen: 15 } and outline(tab) == Whale {}
  drag_through(tab, :oxygen, [50])
  expect on_show(tab) == Whale { oxygen: 50 } and outline(tab) == Whale { oxygen: 15 }
}

test "with a finger on each of two sliders, the last to let go settles the whale" with test_tabs {
  tab = open_tab("/")
  drag_to(tab, :year_50)
  drag_with_finger(tab, :oxygen, 20, finger: 1)
  drag_with_finger(tab, :oil, 20, finger: 2)
  tab.finger_up(finger: 1)
  tab.finger_move(Slider.oil.label, thumb_x(tab, :oil, 70), rail_middle, finger: 2)
  tab.finger_up(finger: 2)
  settled = on_show(tab)
  expect settled == Whale { oiliness: 70, oxygen: 20 } and outline(tab) == Whale {}
  drag_through(tab, :size, [100])
  expect outline(tab) == settled
}

type Gesture =
  | mouse_drag
  | mouse_there_and_back
  | mouse_from_the_track
  | finger_drag
  | finger_tap
  | finger_interrupted
  | keys
  | coach

// Moves a slider past other settings, and lets go. The keys leave the focus on it.
fn perform(tab: BrowserTab, gesture: Gesture, slider: Slider) {
  start = position(tab, slider)
  end = if start > 45 { start - 27 } else { start + 31 }
  (from, to) = (thumb_x(tab, slider, start), thumb_x(tab, slider, end))
  match gesture {
    :mouse_drag | :mouse_there_and_back => {
      drag_through(tab, slider, [slider.low])

      // The mouse has strayed off the slider by the time that it lets go.
      tab.point_at(slider.label, if gesture == :mouse_drag { to } else { from }, 120.0)
      tab.pointer_up()
    }
    :mouse_from_the_track => {
      tab.point_at(slider.label, (from + to) / 2.0, rail_middle)
      tab.pointer_down()
      tab.point_at(slider.label, to, rail_middle)
      tab.pointer_up()
    }
    :finger_drag | :finger_interrupted => {
      tab.finger_down(slider.label, from, rail_middle)
      tab.finger_move(slider.label, to, rail_middle + 16.0)
      if gesture == :finger_drag { tab.finger_up() } else { tab.cancel_touch() }
    }
    :finger_tap => {
      tab.finger_down(slider.label, to, rail_middle)
      tab.finger_up()
    }
    :keys => for key in ["left", "left", "left", "right"] { tab.press_in(slider.label, key) }
    :coach => tab.click("Rig it for me")
  }

  expect gesture == :coach or (position(tab, slider) == start) == (gesture == :mouse_there_and_back)
}

test "any gesture after any other is measured against the last whale settled on at fifty years"
    with test_tabs {
  set_time_limit(2m)
  first = Gesture.all[each(0..Gesture.all.size)]
  tab = open_tab("/")
  tab.set_reduced_motion(true)
  tab.click("Stuck? Ask the coach")
  drag_to(tab, :year_50)
  var history: List<Whale> = [Whale {}]
  for second in Gesture.all {
    for (gesture, slider) in [(first, Slider.oxygen), (second, Slider.oil)] {
      perform(tab, gesture, slider)
      current = on_show(tab)
      expect outline(tab) == history.last_where(other => other != current)
      history.push(current)
    }
  }
}

test "no gesture records a whale a step short of fifty years" with test_tabs {
  tab = open_tab("/")
  tab.set_reduced_motion(true)
  tab.click("Stuck? Ask the coach")
  drag_to_tick(tab, fifty_years - 1)
  for i, gesture in Gesture.all {
    perform(tab, gesture, Slider.all[i % 3])
    expect outline(tab) == Whale {}
  }
}
