import test_tabs { BrowserTab, css, open_tab }
import ./helpers { drag_to, drag_to_tick, rig, text_of, twenty_years }
import ./meal { Meal }
import ./whale { Whale }

with test_tabs

fn places(tab: BrowserTab) -> List<Text> { tab.texts(css(".party .name")).sorted() }

test "everyone waits at first, in the order in which they arrive" {
  tab = open_tab("/")
  expect places(tab) == ["1. Hagfish", "2. Bristles", "3. Borers", "4. Mats"]
  expect tab.texts(css(".doing")) == ["Waiting", "Waiting", "Waiting", "Waiting"]
  expect tab.count(css(".supporter")) == 0
}

test "the fastest eater is at the front, and a team that has finished goes to the back" {
  tab = open_tab("/")
  drag_to(tab, :year_1)

  // The crowd is 78% full, and a full one eats 150 bites of 60 kg.
  expect text_of(tab, ".team-hagfish .doing").starts_with("7,0")
  expect tab.count(css(".team-hagfish .supporter")) == 5
  drag_to(tab, :year_3)
  expect places(tab) == ["1. Bristles", "2. Borers", "3. Mats", "Hagfish"]
  expect (tab.attribute(css(".party.team-hagfish"), "style") else "").contains("75%")
  expect text_of(tab, ".team-hagfish .doing") == "Finished"
  expect text_of(tab, ".door") == "Open"
  drag_to(tab, :year_30)
  expect text_of(tab, ".door") == "Closed"
}

test "in thin oxygen the borers gasp, and the mats get past them" {
  tab = open_tab("/")
  drag_to(tab, :year_10)
  expect places(tab)[..2] == ["1. Borers", "2. Mats"]
  tab.type("Oxygen in the water", "15")
  expect places(tab)[0] == "1. Mats"
  expect text_of(tab, ".team-borers .doing") == "Gasping, 27 kg a year"
}

test "a gasping team shows its speed once it has scored" {
  tab = open_tab("/")
  rig(tab, Whale { tonnes: 52, oiliness: 32, oxygen: 35 })
  drag_to_tick(tab, twenty_years)
  expect places(tab)[..2] == ["1. Borers", "2. Mats"]
  expect tab.texts(css(".doing"))[2..] == ["Gasping, 302 kg a year", "176 kg a year"]

  rig(tab, Whale { tonnes: 150, oiliness: 10, oxygen: 5 })
  drag_to_tick(tab, 10)
  expect text_of(tab, ".team-borers .doing") == "Gasping"
}

test "the teams change places at the very step at which their order changes" {
  set_time_limit(2m)
  tab = open_tab("/")
  tab.set_reduced_motion(true)
  orders = Meal(Whale {}).instants.map(now => turns.queue(now))
  for change in 1..orders.size {
    if orders[change] == orders[change - 1] { continue }
    for tick in [change - 1, change] {
      drag_to_tick(tab, tick)
      line = tab.bounding_box(css(".queue ul"))
      parties = tab.bounding_boxes(css(".party"))
      for place, team in orders[tick] {
        expect (parties[Int(team)].x - line.x - line.width * F64(place) / 4.0).abs() < 0.5
      }
    }
  }
}
