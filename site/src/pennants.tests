import test_tabs { css, open_tab, role, wait }
import ./helpers {
  borers_lead, bristles_lead, choose, drag_to, fifty_years, handle_x, listed, outline,
  pennant_names, play_out, press_try, rig, survey, teams_with_trophies, tenths, text_of,
  time_slider,
}
import ./whale { Whale }

fn names(whale: Whale) -> List<Text> {
  find(highlights.find(Meal(whale))).map(pennant => pennant.name())
}

test "each change of lead has a pennant, named for its team and time" {
  expect names(Whale {})
    == ["Bristles take the lead: 5 years, 5 months", "Borers take the lead: 18 years, 9 months"]
  expect names(Whale { oxygen: 23 }) == ["Mats take the lead: 37 years, 9 months"]
  expect names(Whale { tonnes: 135, oiliness: 47, oxygen: 48 })
    == ["Bristles take the lead: 3 years, 5 months", "Borers take the lead: 50 years"]
}

test "neither the first bite nor drawing level has a pennant" {
  expect Meal(Whale { oxygen: 24 }).winners() == [:hagfish, :mats]
  expect names(Whale { oxygen: 24 }) == []
  expect names(Whale { tonnes: 15, oiliness: 60, oxygen: 70 }) == []
}

// layout.tests measures a pair that are 59 steps apart.
test "pennants are in order of time, and never closer than the pair that's measured" {
  for whale in survey() {
    flown = find(highlights.find(Meal(whale)))
    for i in 1..flown.size { expect flown[i].tick - flown[i - 1].tick >= 59 }
  }
}

test "pressing a pennant during play stops the clock at its step" with test_tabs {
  tab = open_tab("/")
  expect pennant_names(tab) == [bristles_lead, borers_lead]
  tab.click("Play")
  wait(1s)
  tab.click(borers_lead)
  wait(5s)
  expect text_of(tab, ".clock") == "18 years, 9 months" and text_of(tab, ".play") == "Play"
  expect tenths(tab, ".score") == [199, 200, 201, 78]
  expect tab.has_text(css(".remark"), "Borers hit the front!")
  expect pennant_names(tab) == [bristles_lead, borers_lead]
}

test "a press makes an attempt, and the pennants follow the sliders" with test_tabs {
  tab = open_tab("/")
  tab.click(borers_lead)
  tab.type("Oxygen in the water", "23")
  expect text_of(tab, ".clock") == "18 years, 9 months" and outline(tab) == Whale {}
  expect tab.texts(css(".change")) == ["−0.4", "−3.3", "−17.6", "+3.1"]
  expect pennant_names(tab) == ["Mats take the lead: 37 years, 9 months"]
  tab.click(css(".pennant.team-mats"))
  expect tenths(tab, ".score") == [195, 167, 53, 196]
  for whale in [Whale { oxygen: 24 }, Whale { tonnes: 15, oiliness: 60, oxygen: 70 }] {
    rig(tab, whale)
    expect pennant_names(tab) == []
  }
}

test "a pennant at fifty years earns the trophy, and leaves the handle free" with test_tabs {
  tab = open_tab("/")
  tab.click("Bone-boring worms")
  rig(tab, Whale { tonnes: 135, oiliness: 47, oxygen: 48 })
  expect pennant_names(tab)
    == ["Bristles take the lead: 3 years, 5 months", "Borers take the lead: 50 years"]
  tab.click("Borers take the lead: 50 years")
  expect tenths(tab, ".score") == [160, 212, 213, 122]
  expect text_of(tab, ".headline") == "Your bone-boring worms win!"
  expect teams_with_trophies(tab) == [:borers]

  track = tab.bounding_box(time_slider)
  tab.point_at(time_slider, handle_x(tab, fifty_years), track.height / 2.0)
  tab.pointer_down()
  tab.point_at(time_slider, 0.0, track.height / 2.0)
  tab.pointer_up()
  expect text_of(tab, ".clock") == "Touchdown"
}

test "the keys reach and press a house whale's pennants, which cost no try" with test_tabs {
  tab = open_tab("/")
  choose(tab, "Thin Air")
  flown: List<Text> = [
    "Bristles take the lead: 4 years, 5 months",
    "Mats take the lead: 44 years, 9 months",
  ]
  expect pennant_names(tab) == flown
  tab.focus(time_slider)
  for name in flown {
    tab.press("tab")
    expect tab.is_focused(role(:button, name))
  }

  tab.press(each("enter", "space"))
  expect tenths(tab, ".score") == [164, 196, 71, 197] and tab.is_focused(role(:button, flown[1]))
  expect text_of(tab, ".bill").ends_with("Tries left 5")
}

test "pressing a try's pennant costs nothing more, and keeps its result" with test_tabs {
  tab = open_tab("/")
  choose(tab, "Hold Your Breath")
  play_out(tab, Whale { oxygen: 20 })
  expect pennant_names(tab) == ["Mats take the lead: 33 years, 9 months"]
  tab.click(css(".pennant"))
  expect tenths(tab, ".score") == [194, 154, 32, 195]
  expect text_of(tab, ".bill").ends_with("Tries left 4")
  expect listed(tab) == ["60 t, 50%, 20% | 70 | +1.3 | Gold"]
}

test "a special's whale has no pennants until a try is spent on it" with test_tabs {
  tab = open_tab("/")
  choose(tab, "Hold Your Breath")
  tab.type("Oxygen in the water", "20")
  expect pennant_names(tab) == []
  drag_to(tab, :year_1)
  expect pennant_names(tab) == ["Mats take the lead: 33 years, 9 months"]
  tab.type("Oxygen in the water", "23")
  expect pennant_names(tab) == []
  press_try(tab, 1)
  expect pennant_names(tab) == ["Mats take the lead: 33 years, 9 months"]

  tab.click("Start again")
  expect pennant_names(tab) == [bristles_lead, borers_lead]
  tab.type("Oxygen in the water", "20")
  expect pennant_names(tab) == []
}

test "a mouse that rests on a pennant shows its name" with test_tabs {
  tab = open_tab("/")
  for name in [borers_lead, bristles_lead] {
    tab.hover(name)
    wait(1s)
    expect tab.texts(role(:tooltip)) == [name]
  }

  tab.hover("Play")
  wait(1s)
  expect tab.count(role(:tooltip)) == 0
}

test "a pennant that Tab reaches shows its name, and leaves the clock alone" with test_tabs {
  tab = open_tab("/")
  tab.focus(time_slider)
  for name in [bristles_lead, borers_lead] {
    tab.press("tab")
    wait(1s)
    expect tab.texts(role(:tooltip)) == [name]
  }

  expect text_of(tab, ".clock") == "Touchdown"
}
