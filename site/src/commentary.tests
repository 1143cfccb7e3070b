import test_tabs { css, open_tab }
import ./helpers { busy_steps, drag_to, drag_to_tick, fifty_years, rig, text_of }
import ./highlights { Event }
import ./meal { Meal }
import ./whale { Whale }

test "the commentary follows the clock both ways, and follows the sliders" with test_tabs {
  tab = open_tab("/")
  drag_to(tab, :year_50)
  expect text_of(tab, ".remark") == "50 years: Full time. Borers take it. Hagfish robbed, for me."
  expect text_of(tab, ".earlier") == "40 years: Ten years to go. No whale. I'm paid by the decade."
  tab.type("Whale size", "15")
  expect text_of(tab, ".remark")
    == "50 years: Hagfish win! My beautiful slimy darlings! Impartially!"
  drag_to(tab, :touchdown)
  expect text_of(tab, ".remark") == "Touchdown: Whale down. 15 tonnes. A snack. Hagfish weather!"
  expect tab.count(css(".earlier")) == 0
}

test "an old remark isn't passed off as news" with test_tabs {
  tab = open_tab("/")
  drag_to_tick(tab, fifty_years - 4)
  expect text_of(tab, ".clock") == "49 years"
  expect text_of(tab, ".remark") == "40 years: Ten years to go. No whale. I'm paid by the decade."
}

test "a change of lead at forty years is called on a phone" with test_tabs {
  tab = open_tab("/")
  tab.resize(390, 700)
  rig(tab, Whale { tonnes: 107, oiliness: 66, oxygen: 31 })
  drag_to_tick(tab, 328)
  expect text_of(tab, ".remark")
    == "40 years: Mats lead. A carpet is winning. Dark day. Ten years to go."
}

test "four events are told together, from their own step until the next news" with test_tabs {
  tab = open_tab("/")
  tab.resize(390, 700)
  rig(tab, Whale { tonnes: 10, oiliness: 71, oxygen: 20 })
  drag_to_tick(tab, 267)
  for words in ["Mats lead", "Mats out", "Mats stop", "ast diner", "Half time"] {
    expect not tab.has_text(css(".commentary"), words)
  }

  for tick in [268, 269] {
    drag_to_tick(tab, tick)
    expect text_of(tab, ".remark")
      == "25 years: Mats lead. A carpet is winning. Dark day. "
        + "Mats out. Borers the last diner. Half time."
  }
}

// Words that she can't tell an event without, however she clips it.
fn gist(event: Event) -> Text {
  match event {
    :first_bite(team)
      | :breathless_start(team)
      | :takes_lead(team)
      | :finishes(team)
      | :wins(team) => team.nickname.lower_ascii()
    :touchdown(_) => "whale down"
    :last_diner(_) => "last diner"
    :ribs_showing => "ribs showing"
    :skeleton_crumbling(_) => "half the skeleton"
    :half_time(_) => "half time"
    :last_decade(_) => "ten years to go"
    :dead_heat => "dead heat"
  }
}

test "all of a step's events are told under one date, the biggest in full, on any screen"
    with test_tabs {
  (width, height) = each((390, 700), (844, 390), (1280, 800))
  tab = open_tab("/")
  tab.resize(width, height)
  for (whale, tick) in busy_steps {
    rig(tab, whale)
    drag_to_tick(tab, tick)
    events = highlights.find(Meal(whale)).filter(told => told.tick == tick).map(told => told.event)
    biggest = events.first_where(event => event is :wins(_) | :dead_heat)
      else events.first_where(event => event is :takes_lead(_))
      else events[events.size - 1]
    remark = text_of(tab, ".remark")
    expect events.size > 2
    expect events.filter(event => not remark.lower_ascii().contains(gist(event))) == []
    expect remark.starts_with("{clock.describe(tick)}: {patter.line(biggest)}")
    expect remark.split(':').list().size == 2
  }
}
