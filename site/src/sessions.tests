// Plays long sessions at random, beside a plain model of a special's rules or a second browser.
import random
import test_tabs { BrowserTab, css, open_tab, wait }
import ./helpers {
  choose, drag_to, drag_to_tick, fifty_years, listed, on_show, outline, press_try, rig, text_of,
  time_slider,
}
import ./highlights
import ./meal { Meal }
import ./pictures { expect_one_instant }
import ./whale { Whale }

with test_tabs

// With so few whales, a session often comes back to one. There's one more than a round can try.
table Air     | oxygen: Int | bill: Int | result: Str      | wins: Bool | pennants: Int {
  house       | 90          | 0         | ""               | false      | 2
  losing      | 30          | 60        | "−2.1"           | false      | 0
  level       | 24          | 66        | "±0.0"           | false      | 0
  gold        | 20          | 70        | "+1.3 | Gold"    | true       | 1
  silver      | 19          | 71        | "+1.6 | Silver"  | true       | 1
  last_silver | 8           | 82        | "+8.7 | Silver"  | true       | 1
  bronze      | 7           | 83        | "+10.6 | Bronze" | true       | 1
}

type Model {
  air: Air = :house,
  tick: Int = 0,
  is_playing: Bool = false,
  history: List<Air> = [:house],
  tries: List<Air> = [],
  finished: List<Air> = [],
}

fn Model.show(edit self, air: Air) { (@air, @tick, @is_playing) = (air, 0, false) }

fn Model.run_to(edit self, tick: Int, is_playing: Bool) {
  (@tick, @is_playing) = (tick, is_playing)
  if not @history.has(@air) { @tries.push(@air) }
  @history.push(@air)
  if tick == fifty_years { @finished.push(@air) }
}

fn expect_to_match(tab: BrowserTab, model: Model) {
  expect on_show(tab) == Whale { oxygen: model.air.oxygen }
  expect tab.value(time_slider) == "{model.tick}"
  expect (text_of(tab, ".play") == "Pause") == model.is_playing
  expect text_of(tab, ".bill") == "Bill {model.air.bill} Par 67 Tries left {5 - model.tries.size}"
  expect tab.is_disabled("Oxygen in the water") == (model.tries.size == 5)
  expect (tab.count(css(".bands svg")) == 1) == model.history.has(model.air)
  expect tab.count(css(".pennant"))
    == (if model.history.has(model.air) { model.air.pennants } else { 0 })
  expect outline(tab).map(whale => Int(whale.oxygen))
    == model.history.last_where(air => air != model.air)?.oxygen
  expect listed(tab) == model.tries.map(air => {
    result = if model.finished.has(air) { " | {air.result}" } else { "" }
    "60 t, 50%, {air.oxygen}% | {air.bill}{result}"
  })
}

test "a round follows the model, and never shows the future of a sixth whale" {
  set_time_limit(4m)
  var dice = random.new(each(1, 2, 3, 4))
  tab = open_tab("/")
  choose(tab, "Hold Your Breath")
  var winning_bills = List<Int>()
  for _ in 0..2 {
    var model = Model {}, foreseen = Set<Whale>(), steps_when_locked = 0
    while steps_when_locked < 8 {
      match dice.below(7) {
        0..=2 if model.tries.size < 5 => {
          others = Air.all.filter(air => air != model.air)
          model.show(others[dice.below(others.size)])
          tab.type("Oxygen in the water", "{model.air.oxygen}")
        }
        0..=3 if not model.tries.is_empty() => {
          place = dice.below(model.tries.size)
          model.show(model.tries[place])
          press_try(tab, place + 1)
        }
        4 => {
          model.run_to(model.tick % fifty_years, is_playing: not model.is_playing)
          tab.click(css(".play"))
        }
        else => {
          ticks = [0, fifty_years - 1, fifty_years].filter(tick => tick != model.tick)
          model.run_to(ticks[dice.below(2)], is_playing: false)
          drag_to_tick(tab, model.tick)
        }
      }

      expect_to_match(tab, model)
      if tab.count(css(".bands svg, .plate, .pennant")) > 0 { foreseen.add(on_show(tab)) }
      if outline(tab) is some(whale) { foreseen.add(whale) }
      if model.tries.size == 5 { steps_when_locked += 1 }
    }

    expect foreseen.has(Whale {}) and foreseen.size == 6
    expect_one_instant(tab)
    winning_bills += model.finished.filter(air => air.wins).map(air => air.bill)
    tab.click("Start again")
  }

  best = winning_bills.min() else panic("this session never won")
  tab.click("Today's specials")
  expect tab.texts(css(".best"))[0].ends_with("Your best bill is {best}")
}

test "pressing a pennant leaves the game just as dragging to its step would" {
  set_time_limit(4m)
  (seed, is_special) = (each(1, 2), each(false, true))
  var dice = random.new(seed), presses = 0
  (pressed, dragged) = (open_tab("/", browser: "presses"), open_tab("/", browser: "drags"))
  tabs = [pressed, dragged]
  for tab in tabs {
    if is_special {
      choose(tab, "Hold Your Breath")
    } else {
      rig(tab, Whale { tonnes: 135, oiliness: 47 })
    }
  }

  while presses < 8 {
    match dice.below(4) {
      0 => {
        // In free play, the first of these has a pennant at fifty years.
        oxygen = [48, 90, 20, 8][dice.below(4)]
        for tab in tabs { tab.type("Oxygen in the water", "{oxygen}") }
      }
      1 => for tab in tabs { tab.click(css(".play")) }
      2 => for tab in tabs { drag_to(tab, :year_50) }
      else => {
        if pressed.count(css(".pennant")) == 0 { continue }
        calls = highlights.find(Meal(on_show(dragged))).filter(told => told.event is :takes_lead(_))
        place = dice.below(calls.size)
        pressed.click(css(".pennant:nth-child({place + 1})"))
        for tick in [calls[place].tick - 1, calls[place].tick] { drag_to_tick(dragged, tick) }

        presses += 1
      }
    }

    wait(200ms)
    expect pressed.screen() == dragged.screen() and outline(pressed) == outline(dragged)
  }
}
