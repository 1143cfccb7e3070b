import test_tabs { css, open_tab }
import ./helpers { drag_to, rig, text_of, time_slider }
import ./whale { Whale }

test "the commentary follows the clock both ways, and follows the sliders" with test_tabs {
  tab = open_tab("/")
  drag_to(tab, :year_50)
  expect text_of(tab, ".remark") == "50 years: Full time. Borers take it. Hagfish robbed, for me."
  expect text_of(tab, ".earlier") == "40 years: Ten years to go. No whale. I'm paid by the decade."
  tab.type("Whale size", "15")
  expect text_of(tab, ".remark")
    == "50 years: Hagfish win! My beautiful slimy darlings! Impartially!"
  drag_to(tab, :touchdown)
  expect text_of(tab, ".remark") == "Touchdown: Whale down. 15 tonnes. A snack. Hagfish weather!"
  expect tab.count(css(".earlier")) == 0
}

test "an old remark isn't passed off as news" with test_tabs {
  tab = open_tab("/")
  tab.type(time_slider, "364")
  expect text_of(tab, ".clock") == "49 years"
  expect text_of(tab, ".remark") == "40 years: Ten years to go. No whale. I'm paid by the decade."
}

test "a change of lead at forty years is called on a phone" with test_tabs {
  tab = open_tab("/")
  tab.resize(390, 700)
  rig(tab, Whale { tonnes: 107, oiliness: 66, oxygen: 31 })
  tab.type(time_slider, "328")
  expect text_of(tab, ".remark")
    == "40 years: Mats lead. A carpet is winning. Dark day. Ten years to go."
}
