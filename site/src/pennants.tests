import test_tabs { css, open_tab, role, wait }
import ./helpers {
  borers_lead, bristles_lead, choose, drag_to, drag_to_tick, fifty_years, handle_x, listed, outline,
  pennant_names, play_out, press_try, rig, survey, teams_with_trophies, tenths, text_of,
  tick_on_show, time_slider, track_middle,
}
import ./screens {
  all_screens, expect_in_sight, expect_to_hold, open_on, places_on_page, sideways_phone,
  upright_phone,
}
import ./whale { Whale }

fn names(whale: Whale) -> List<Text> {
  find(highlights.find(Meal(whale))).map(pennant => pennant.name())
}

test "each change of lead has a pennant, named for its team and time" {
  expect names(Whale {})
    == ["Bristles take the lead: 5 years, 5 months", "Borers take the lead: 18 years, 9 months"]
  expect names(Whale { oxygen: 23 }) == ["Mats take the lead: 37 years, 9 months"]
  expect names(Whale { tonnes: 135, oiliness: 47, oxygen: 48 })
    == ["Bristles take the lead: 3 years, 5 months", "Borers take the lead: 50 years"]
}

test "neither the first bite nor drawing level has a pennant" {
  expect Meal(Whale { oxygen: 24 }).final_ledger().leaders() == [:hagfish, :mats]
  expect names(Whale { oxygen: 24 }) == []
  expect names(Whale { tonnes: 15, oiliness: 60, oxygen: 70 }) == []
}

// `closest_pennants`, below, are 59 steps apart.
test "pennants are in order of time, and never closer than the pair that's measured" {
  for whale in survey() {
    flown = find(highlights.find(Meal(whale)))
    for i in 1..flown.size { expect flown[i].tick - flown[i - 1].tick >= 59 }
  }
}

test "pressing a pennant during play stops the clock at its step" with test_tabs {
  tab = open_tab("/")
  expect pennant_names(tab) == [bristles_lead, borers_lead]
  tab.click("Play")
  wait(1s)
  tab.click(borers_lead)
  wait(5s)
  expect text_of(tab, ".clock") == "18 years, 9 months" and text_of(tab, ".play") == "Play"
  expect tenths(tab, ".score") == [199, 200, 201, 78]
  expect tab.has_text(css(".remark"), "Borers hit the front!")
  expect pennant_names(tab) == [bristles_lead, borers_lead]
}

test "a press makes an attempt, and the pennants follow the sliders" with test_tabs {
  tab = open_tab("/")
  tab.click(borers_lead)
  tab.type("Oxygen in the water", "23")
  expect text_of(tab, ".clock") == "18 years, 9 months" and outline(tab) == Whale {}
  expect tab.texts(css(".change")) == ["−0.4", "−3.3", "−17.6", "+3.1"]
  expect pennant_names(tab) == ["Mats take the lead: 37 years, 9 months"]
  tab.click(css(".pennant.team-mats"))
  expect tenths(tab, ".score") == [195, 167, 53, 196]
  for whale in [Whale { oxygen: 24 }, Whale { tonnes: 15, oiliness: 60, oxygen: 70 }] {
    rig(tab, whale)
    expect pennant_names(tab) == []
  }
}

test "a pennant at fifty years earns the trophy, and leaves the handle free" with test_tabs {
  tab = open_tab("/")
  tab.click("Bone-boring worms")
  rig(tab, Whale { tonnes: 135, oiliness: 47, oxygen: 48 })
  expect pennant_names(tab)
    == ["Bristles take the lead: 3 years, 5 months", "Borers take the lead: 50 years"]
  tab.click("Borers take the lead: 50 years")
  expect tenths(tab, ".score") == [160, 212, 213, 122]
  expect text_of(tab, ".headline") == "Your bone-boring worms win!"
  expect teams_with_trophies(tab) == [:borers]

  track = tab.bounding_box(time_slider)
  tab.point_at(time_slider, handle_x(tab, fifty_years), track.height / 2.0)
  tab.pointer_down()
  tab.point_at(time_slider, 0.0, track.height / 2.0)
  tab.pointer_up()
  expect text_of(tab, ".clock") == "Touchdown"
}

test "the keys reach and press a house whale's pennants, which cost no try" with test_tabs {
  tab = open_tab("/")
  choose(tab, "Thin Air")
  flown: List<Text> = [
    "Bristles take the lead: 4 years, 5 months",
    "Mats take the lead: 44 years, 9 months",
  ]
  expect pennant_names(tab) == flown
  tab.focus(time_slider)
  for name in flown {
    tab.press("tab")
    expect tab.is_focused(role(:button, name))
  }

  tab.press(each("enter", "space"))
  expect tenths(tab, ".score") == [164, 196, 71, 197] and tab.is_focused(role(:button, flown[1]))
  expect text_of(tab, ".bill").ends_with("Tries left 5")
}

test "pressing a try's pennant costs nothing more, and keeps its result" with test_tabs {
  tab = open_tab("/")
  choose(tab, "Hold Your Breath")
  play_out(tab, Whale { oxygen: 20 })
  expect pennant_names(tab) == ["Mats take the lead: 33 years, 9 months"]
  tab.click(css(".pennant"))
  expect tenths(tab, ".score") == [194, 154, 32, 195]
  expect text_of(tab, ".bill").ends_with("Tries left 4")
  expect listed(tab) == ["60 t, 50%, 20% | 70 | +1.3 | Gold"]
}

test "a special's whale has no pennants until a try is spent on it" with test_tabs {
  tab = open_tab("/")
  choose(tab, "Hold Your Breath")
  tab.type("Oxygen in the water", "20")
  expect pennant_names(tab) == []
  drag_to(tab, :year_1)
  expect pennant_names(tab) == ["Mats take the lead: 33 years, 9 months"]
  tab.type("Oxygen in the water", "23")
  expect pennant_names(tab) == []
  press_try(tab, 1)
  expect pennant_names(tab) == ["Mats take the lead: 33 years, 9 months"]

  tab.click("Start again")
  expect pennant_names(tab) == [bristles_lead, borers_lead]
  tab.type("Oxygen in the water", "20")
  expect pennant_names(tab) == []
}

test "a mouse that rests on a pennant shows its name" with test_tabs {
  tab = open_tab("/")
  for name in [borers_lead, bristles_lead] {
    tab.hover(name)
    wait(1s)
    expect tab.texts(role(:tooltip)) == [name]
  }

  tab.hover("Play")
  wait(1s)
  expect tab.count(role(:tooltip)) == 0
}

test "a pennant that Tab reaches shows its name, and leaves the clock alone" with test_tabs {
  tab = open_tab("/")
  tab.focus(time_slider)
  for name in [bristles_lead, borers_lead] {
    tab.press("tab")
    wait(1s)
    expect tab.texts(role(:tooltip)) == [name]
  }

  expect text_of(tab, ".clock") == "Touchdown"
}

// A search of every whale found none with more than two pennants, or with two closer than these.
const closest_pennants = Whale { tonnes: 60, oiliness: 10, oxygen: 100 }
const last_step_pennant = Whale { tonnes: 135, oiliness: 47, oxygen: 48 }

const pennant_size = 24.0

test "a pennant is big enough, covers nothing and moves nothing, on any screen" with test_tabs {
  set_time_limit(2m)
  tab = open_on(all_screens[each(0..all_screens.size)])
  rig(tab, Whale { oxygen: 24 })
  expect tab.count(css(".pennant")) == 0
  (places, height) = (places_on_page(tab), tab.bounding_box(css(".timeline")).height)
  for whale in [closest_pennants, last_step_pennant] {
    rig(tab, whale)
    boxes = tab.bounding_boxes(css(".pennant"))
    expect boxes.map(box => min(box.width, box.height) >= pennant_size) == [true, true]
    expect_to_hold(tab, ".timeline", ".pennant, .play, .clock, .sum, .future span, .marks span")
    expect_to_hold(tab, ".timeline", ".pennant, input")
    expect places_on_page(tab) == places and tab.bounding_box(css(".timeline")).height == height
  }
}

test "the handle lines up with a pennant, and a finger can have either, on any screen"
    with test_tabs {
  set_time_limit(2m)
  tab = open_on(all_screens[each(0..all_screens.size)])
  rig(tab, closest_pennants)
  for (team, tick) in [("bristles", 149), ("borers", 208)] {
    pennant = css(".pennant.team-{team}")

    // The handle is just past the pennant, as it is after a drag that missed.
    for (x, y) in [(1.0, 1.0), (pennant_size - 1.0, pennant_size - 1.0)] {
      drag_to_tick(tab, tick + 2)
      tab.finger_down(pennant, x, y)
      tab.finger_up()
      expect tab.value(time_slider) == "{tick}"
    }

    middle = tab.bounding_box(pennant).x + pennant_size / 2.0
    expect (tab.bounding_box(css(".future")).x - middle).abs() < 0.5
    handle = middle - tab.bounding_box(time_slider).x
    tab.finger_down(time_slider, handle, track_middle)
    expect (tick_on_show(tab) - tick).abs() <= 1
    tab.finger_move(time_slider, 0.0, track_middle)
    tab.finger_up()
    expect tab.value(time_slider) == "0"
  }
}

test "on a phone, a tap on a pennant stops the clock there, and leaves all in sight"
    with test_tabs {
  phone = each(upright_phone, sideways_phone)
  tab = open_on(phone)
  tab.tap("Play")
  wait(1s)
  tab.tap(bristles_lead)
  wait(2s)
  expect text_of(tab, ".clock") == "5 years, 5 months" and text_of(tab, ".play") == "Play"
  expect tenths(tab, ".score") == [199, 200, 50, 13]
  expect_in_sight(tab, phone, ".panel", 5)
  expect tab.count(role(:tooltip)) == 0
}
