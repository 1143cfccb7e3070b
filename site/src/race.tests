import test_tabs { BrowserTab, css, open_tab, wait }
import ./helpers { drag_through, drag_to, drag_to_tick, tenths }

with test_tabs

test "there are no plates and no crown before the first bite" {
  tab = open_tab("/")
  expect tenths(tab, ".score") == [0, 0, 0, 0]
  expect tab.count(css(".plate")) == 0 and tab.count(css(".leading")) == 0
}

// The scores come from a separate sketch of the model, which was written in another language.
test "each team has a plate for every percent that it has begun" {
  tab = open_tab("/")
  drag_to(tab, :year_50)
  expect tenths(tab, ".score") == [199, 200, 224, 80]
  expect Team.all.map(team => tab.count(css(".team-{team.name} .plate"))) == [20, 20, 23, 8]
  expect tab.texts(css(".lane:has(.leading) .name")) == ["Borers"]
  expect tenths(tab, ".sum span b")[0] == tenths(tab, ".score").sum()
}

test "the team that you back is marked, and changes no score" {
  tab = open_tab("/")
  drag_to(tab, :year_10)
  scores = tenths(tab, ".score")
  expect tab.texts(css(".lane.backed .name")) == ["Mats"]
  tab.click("Bristle worms")
  expect tab.is_checked("Bristle worms") and not tab.is_checked("Bacterial mats")
  expect tab.texts(css(".lane.backed .name")) == ["Bristles"]
  expect tenths(tab, ".score") == scores
}

fn heights(tab: BrowserTab, shape: Str) -> List<Int?> {
  Team.all.map(team => (try tab.attribute(css(".team-{team.name} {shape}"), "height")).to_int())
}

test "the last attempt lingers as an outline, at the same instant and at its end" {
  tab = open_tab("/")
  drag_to(tab, :year_50)
  expect tab.count(css(".outline, .ring")) == 0
  drag_through(tab, :oxygen, [40, 15])
  tab.pointer_up()
  expect tenths(tab, ".score") == [186, 119, 21, 217]
  expect heights(tab, ".outline") == [199, 200, 224, 80]
  expect tab.texts(css(".change")) == ["−1.3", "−8.1", "−20.3", "+13.7"]
  expect tab.name_of(css(".slider-oxygen .ring")) == "It was 90%"

  drag_to(tab, :year_10)
  expect heights(tab, ".outline") == [199, 200, 111, 40]
  expect heights(tab, ".target") == [199, 200, 224, 80]

  // Going back to the first whale makes the second one the outline.
  tab.type("Oxygen in the water", "90")
  expect heights(tab, ".outline") == [186, 114, 3, 41]
}

test "a whale that was never played leaves no outline" {
  tab = open_tab("/")
  tab.type("Oxygen in the water", "15")
  tab.click("Play")
  expect tab.count(css(".outline")) == 0
}

test "the outline holds still while a slider is dragged during play" {
  tab = open_tab("/")
  tab.click("Play")
  for oxygen in ["70", "40", "15"] {
    tab.type("Oxygen in the water", oxygen)
    wait(500ms)
  }

  expect heights(tab, ".target") == [199, 200, 224, 80]

  // The whale that reaches full time counts as an attempt too.
  wait(40s)
  expect tab.is_visible("Replay")
  tab.type("Whale size", "100")
  expect heights(tab, ".target") == [186, 119, 21, 217]
}

test "stacks are drawn to scale, fit the picture, and carry their riders" {
  tab = open_tab("/")
  tab.type("Oil in the bones", "10")
  drag_to(tab, :year_50)
  scores = [199, 200, 403, 26]
  expect tenths(tab, ".score") == scores
  for i, team in Team.all {
    column = tab.bounding_box(css(".team-{team.name} .column"))
    top = column.y + column.height * (1.0 - F64(scores[i]) / 403.0)
    plates = tab.bounding_boxes(css(".team-{team.name} .plate"))
    rider = tab.bounding_box(css(".team-{team.name} .rider"))
    expect (plates[plates.size - 1].y - top).abs() < 0.5
    expect (rider.y + rider.height - top).abs() < 0.5
  }
}

// Each team's shape stands on the floor of its lane, and is as tall as its share of `room`.
fn expect_standing(tab: BrowserTab, shape: Str, scores: [Int], room: Int) {
  boxes = tab.bounding_boxes(css(shape))
  for i, column in tab.bounding_boxes(css(".column")) {
    floor = column.y + column.height
    expect (boxes[i].y + boxes[i].height - floor).abs() < 0.5
    expect (boxes[i].height - column.height * F64(scores[i]) / F64(room)).abs() < 0.5
  }
}

test "outlines stand on the floor, and the race makes room for one that's taller than any stack" {
  tab = open_tab("/")
  tab.type("Oil in the bones", "10")
  drag_to(tab, :year_10)
  at_ten_years = tenths(tab, ".score")
  tab.type("Oil in the bones", "50")
  expect_standing(tab, ".target", [199, 200, 403, 26], 403)
  expect_standing(tab, ".outline", at_ten_years, 403)

  // Today's stacks shrink to the same scale.
  column = tab.bounding_box(css(".team-borers .column"))
  plates = tab.bounding_boxes(css(".team-borers .plate"))
  expect (plates[plates.size - 1].y - column.y - column.height * (1.0 - 111.0 / 403.0)).abs() < 0.5
}

test "an outline and its gap are those of the very step that's on show" {
  tab = open_tab("/")
  drag_to_tick(tab, each(20, 90, 150, 230))
  before = tenths(tab, ".score")
  tab.type("Whale size", "15")
  after = tenths(tab, ".score")
  expect heights(tab, ".outline") == before.map(score => some(score))
  expect tab.texts(css(".change")) == List.filled_by(4, i => change(before[i], after[i]))
}
