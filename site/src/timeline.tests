import test_tabs { css, open_tab, wait }
import ./helpers { When, drag_to, drag_to_tick, fifty_years, ten_years, tenths, text_of }

with test_tabs

test "the figures on show add up to one whale" {
  tab = open_tab("/")
  expect text_of(tab, ".sum") == "0.0% eaten + 0.0% drifted + 100.0% left = 1 whale"
  for oxygen in ["5", "47", "100"] {
    tab.type("Oxygen in the water", oxygen)
    for when in When.all {
      drag_to(tab, when)
      expect tenths(tab, ".sum span b").sum() == 1000
    }
  }
}

test "the marks name the years that the clock shows there" {
  tab = open_tab("/")
  expect tab.texts(css(".marks span")) == ["0", "1 year", "2", "5", "10", "20", "30", "40", "50"]
  expect marks.all(mark => clock.weeks_at(mark) % 52 == 0)
  drag_to(tab, :year_30)
  expect text_of(tab, ".clock") == "30 years"
}

test "the meal plays, pauses, stops at fifty years and replays" {
  tab = open_tab("/")
  drag_to(tab, :year_10)
  tab.click("Play")
  wait(840ms)
  tab.click("Pause")
  wait(5s)
  expect text_of(tab, ".clock") == "12 years, 6 months"
  drag_to_tick(tab, fifty_years - 8)
  tab.click("Play")
  wait(5s)
  expect text_of(tab, ".clock") == "50 years"

  // The first two weeks share the second and a half that the touchdown is up for.
  tab.click("Replay")
  wait(1600ms)
  expect text_of(tab, ".clock") == "2 weeks"
}

test "grabbing the timeline stops the clock, but moving a slider doesn't" {
  tab = open_tab("/")
  tab.click("Play")
  tab.type("Whale size", "120")
  expect tab.is_visible("Pause")
  expect tab.texts(css(".reading")) == ["120 tonnes", "50%", "90%"]
  drag_to(tab, :year_50)
  wait(1s)
  expect tab.is_visible("Replay") and text_of(tab, ".clock") == "50 years"
}

test "the track stacks the four scores and what remains, under what has drifted" {
  tab = open_tab("/")

  // At ten years the scores are 199, 200, 111 and 40, and 247 bites have drifted.
  tops = [
    ("team-hagfish", 801), ("team-bristles", 601), ("team-borers", 490), ("team-mats", 450),
    ("remains", 247),
  ]
  for (name, top) in tops {
    points = tab.attribute(css("polygon.{name}"), "points") else ""
    expect points.contains(" {ten_years},{top} ")
  }
}

test "the track is shaded from the clock's time to its end" {
  tab = open_tab("/")
  for when in [When.touchdown, :year_1, :year_30] {
    drag_to(tab, when)
    (track, shade) = (tab.bounding_box(css(".bands")), tab.bounding_box(css(".future")))
    expect (shade.x - track.x - track.width * F64(when.tick) / F64(fifty_years)).abs() < 0.5
    expect (shade.x + shade.width - track.x - track.width).abs() < 0.5
  }
}
