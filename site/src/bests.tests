import test_tabs { BrowserTab, css, open_blank_tab, open_tab, wait }
import ./helpers {
  choose, drag_to, drag_to_tick, fifty_years, listed, play_out, press_try, text_of,
}
import ./whale { Whale }

with test_tabs

// What the menu says of each special that has been won.
fn on_menu(tab: BrowserTab) -> List<Text> {
  tab.click("Today's specials")
  won = tab.texts(css(".dish:has(.medal) :is(.title, .best)"))
  expect tab.texts(css(".best")).count(best => best == "Not won yet") == 6 - won.size / 2
  tab.press("escape")
  won
}

const gold_70: List<Text> = ["Hold Your Breath", "Gold · Your best bill is 70"]

test "the verdict gives the bill, the medal and each new best, and a reload keeps only the best" {
  tab = open_tab("/")
  choose(tab, "Hold Your Breath")
  for (oxygen, receipt) in [
    (90, "Bill 0 · No medal"),
    (30, "Bill 60 · No medal"),
    (24, "Bill 66 · No medal"),
    (7, "Bill 83 · Bronze · New best!"),
    (19, "Bill 71 · Silver · New best!"),
    (20, "Bill 70 · Gold · New best!"),
  ] {
    play_out(tab, Whale { oxygen })
    expect text_of(tab, ".receipt") == receipt
  }

  press_try(tab, 1)
  drag_to(tab, :year_50)
  expect text_of(tab, ".detail") == "Your mats ate 17.7%, with 19.8% to beat. No tries are left."
  tab.click("Start again")
  play_out(tab, Whale { oxygen: 8 })
  expect text_of(tab, ".receipt") == "Bill 82 · Silver"
  tab.reload()
  expect tab.texts(css(".reading")) == ["60 tonnes", "50%", "90%"] and tab.count(css(".bill")) == 0
  expect on_menu(tab) == gold_70
}

test "a best is still new after a step back, but a replay or an equal bill isn't" {
  tab = open_tab("/")
  choose(tab, "Hold Your Breath")
  play_out(tab, Whale { oxygen: 20 })
  for tick in [fifty_years - 1, fifty_years] { drag_to_tick(tab, tick) }
  expect text_of(tab, ".receipt") == "Bill 70 · Gold · New best!"
  tab.click("Replay")
  drag_to(tab, :year_50)
  expect text_of(tab, ".receipt") == "Bill 70 · Gold"
  play_out(tab, Whale { oiliness: 51, oxygen: 21 })
  expect text_of(tab, ".receipt") == "Bill 70 · Gold"
}

test "a better win is saved beside the earlier one, and not over it" {
  tab = open_tab("/")
  choose(tab, "Hold Your Breath")
  for oxygen in [7, 20] { play_out(tab, Whale { oxygen }) }
  expect on_menu(tab) == gold_70
  for bill in [83, 70] {
    expect tab.stored_file("wins/hold_your_breath-{bill}")?.text()
      == "\{\"special\":\"hold_your_breath\",\"bill\":{bill}}"
  }
}

test "each special is won with gold at par" {
  tab = open_tab("/")
  var menu = List<Text>()
  for (special, tonnes, oiliness, oxygen, par, lead) in [
    ("Hold Your Breath", 60, 50, 23, 67, "+0.4"),
    ("Small Portions", 57, 55, 80, 63, "+0.1"),
    ("Extra Grease", 43, 80, 35, 63, "+0.1"),
    ("Thin Air", 91, 10, 30, 79, "+0.2"),
    ("Leftovers", 73, 30, 31, 92, "+0.1"),
    ("All You Can Eat", 150, 34, 17, 89, "+0.1"),
  ] {
    choose(tab, special)
    play_out(tab, Whale { tonnes, oiliness, oxygen })
    expect listed(tab) == ["{tonnes} t, {oiliness}%, {oxygen}% | {par} | {lead} | Gold"]
    menu += [Text(special), "Gold · Your best bill is {par}"]
    expect on_menu(tab) == menu
  }
}

test "free play earns no medal, and nor does a try that stops a step short" {
  tab = open_tab("/")
  play_out(tab, Whale { oxygen: 23 })
  expect text_of(tab, ".tally") == "Won with 1 of 4" and tab.count(css(".receipt")) == 0
  choose(tab, "Hold Your Breath")
  tab.type("Oxygen in the water", "7")
  drag_to_tick(tab, fifty_years - 1)
  tab.click("Back to free play")
  expect on_menu(tab) == []
}

test "two tabs keep the better bill, whichever wins first, and if they win at once" {
  (first, second) = (open_tab("/"), open_tab("/"))
  (early, late) = each(("20", "7"), ("7", "20"))
  for (tab, oxygen) in [(first, early), (second, late)] {
    choose(tab, "Hold Your Breath")
    tab.type("Oxygen in the water", oxygen)
    drag_to_tick(tab, fifty_years - 2)
  }

  first.click("Play")
  wait(each(0s, 1s))
  second.click("Play")
  wait(1s)
  for tab in [first, second] {
    expect on_menu(tab) == gold_70
    tab.reload()
    expect on_menu(tab) == gold_70
  }
}

test "a browser that had all four trophies keeps them, and has no medals" {
  tab = open_blank_tab()
  tab.store(:local, "trophies", `{"winners":["hagfish","bristles","borers","mats"]}`)
  tab.visit("/")
  expect text_of(tab, ".tally") == "Won with 4 of 4" and on_menu(tab) == []
}

test "a saved best that's unreadable or below par is ignored, and spoils no other" {
  bad = each(
    "",
    "not JSON",
    `{"special":"hold_your_breath"}`,
    `{"special":"hold_your_breath","bill":"cheap"}`,
    `{"special":"hold_your_breath","bill":67.5}`,
    `{"special":"hold_your_breath","bill":66}`,
    `{"special":"hold_your_breath","bill":-70}`,
    `{"special":"soup_of_the_day","bill":68}`,
  )
  tab = open_tab("/")
  tab.store_file("wins/hold_your_breath-70", bad.bytes)
  tab.store_file("wins/thin_air-95", `{"special":"thin_air","bill":95}`.bytes)
  tab.reload()
  bronze_95: List<Text> = ["Thin Air", "Bronze · Your best bill is 95"]
  expect on_menu(tab) == bronze_95
  choose(tab, "Hold Your Breath")
  play_out(tab, Whale { oxygen: 20 })
  expect text_of(tab, ".receipt") == "Bill 70 · Gold · New best!"
  tab.reload()
  expect on_menu(tab) == gold_70 + bronze_95
}

test "a best that can't be saved lasts for the visit" {
  tab = open_tab("/")
  tab.set_storage_full(true)
  choose(tab, "Hold Your Breath")
  for oxygen in [20, 7] { play_out(tab, Whale { oxygen }) }
  expect text_of(tab, ".receipt") == "Bill 83 · Bronze" and on_menu(tab) == gold_70
}
