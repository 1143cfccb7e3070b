import test_tabs { css, open_tab }
import ./helpers { choose, drag_to, text_of }

test "the coach can win all four trophies, and each team's hint starts folded" with test_tabs {
  tab = open_tab("/")
  for team in Team.all {
    tab.click(team.label)
    expect not tab.is_visible("Rig it for me")
    tab.click("Stuck? Ask the coach")
    tab.click("Rig it for me")
    drag_to(tab, :year_50)
    expect text_of(tab, ".headline") == "Your {team.label.lower_ascii()} win!"
  }

  expect tab.texts(css(".reading")) == ["80 tonnes", "65%", "15%"]
  expect tab.value("Oxygen in the water") == "15"
  expect text_of(tab, ".tally") == "Won with 4 of 4"
}

test "each special's hint starts folded, has no numbers, and comes with no rigging" with test_tabs {
  tab = open_tab("/")
  tab.click("Stuck? Ask the coach")
  for special in Special.all {
    choose(tab, special.label)
    expect not tab.is_visible(css("details p"))
    tab.click("Stuck? Ask the coach")
    hint = text_of(tab, "details p")
    expect hint == "“{coach.special_hint(special)}”" and not hint.bytes.any(byte => byte.is_digit())
    expect not tab.is_visible("Rig it for me")
  }
}
