import test_tabs { css, open_tab }
import ./helpers { drag_to, tenths }

with test_tabs

test "there are no plates and no crown before the first bite" {
  tab = open_tab("/")
  expect tenths(tab, ".score") == [0, 0, 0, 0]
  expect tab.count(css(".plate")) == 0 and tab.count(css(".leading")) == 0
}

// The scores come from a separate sketch of the model, which was written in another language.
test "each team has a plate for every percent that it has begun" {
  tab = open_tab("/")
  drag_to(tab, :year_50)
  expect tenths(tab, ".score") == [199, 200, 224, 80]
  expect Team.all.map(team => tab.count(css(".team-{team.name} .plate"))) == [20, 20, 23, 8]
  expect tab.texts(css(".lane:has(.leading) .name")) == ["Borers"]
  expect tenths(tab, ".sum span b")[0] == tenths(tab, ".score").sum()
}

test "the team that you back is marked, and changes no score" {
  tab = open_tab("/")
  drag_to(tab, :year_10)
  scores = tenths(tab, ".score")
  expect tab.texts(css(".lane.backed .name")) == ["Mats"]
  tab.click("Bristle worms")
  expect tab.is_checked("Bristle worms") and not tab.is_checked("Bacterial mats")
  expect tab.texts(css(".lane.backed .name")) == ["Bristles"]
  expect tenths(tab, ".score") == scores
}
