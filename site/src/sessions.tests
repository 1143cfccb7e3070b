// Plays long sessions of a special at random, beside a plain model of the ticket's rules.
import random
import test_tabs { BrowserTab, css, open_tab }
import ./helpers { choose, listed, on_show, outline, press_try, text_of, time_slider }
import ./pictures { expect_one_instant }
import ./whale { Whale }

with test_tabs

// With so few whales, a session often comes back to one. There's one more than a round can try.
table Air     | oxygen: Int | bill: Int | result: Str      | wins: Bool {
  house       | 90          | 0         | ""               | false
  losing      | 30          | 60        | "−2.1"           | false
  level       | 24          | 66        | "±0.0"           | false
  gold        | 20          | 70        | "+1.3 | Gold"    | true
  silver      | 19          | 71        | "+1.6 | Silver"  | true
  last_silver | 8           | 82        | "+8.7 | Silver"  | true
  bronze      | 7           | 83        | "+10.6 | Bronze" | true
}

type Model {
  air: Air = :house,
  tick: Int = 0,
  is_playing: Bool = false,
  history: List<Air> = [:house],
  tries: List<Air> = [],
  finished: List<Air> = [],
}

fn Model.show(edit self, air: Air) { (@air, @tick, @is_playing) = (air, 0, false) }

fn Model.run_to(edit self, tick: Int, is_playing: Bool) {
  (@tick, @is_playing) = (tick, is_playing)
  if not @history.has(@air) { @tries.push(@air) }
  @history.push(@air)
  if tick == 368 { @finished.push(@air) }
}

fn expect_to_match(tab: BrowserTab, model: Model) {
  expect on_show(tab) == Whale { oxygen: model.air.oxygen }
  expect tab.value(time_slider) == "{model.tick}"
  expect (text_of(tab, ".play") == "Pause") == model.is_playing
  expect text_of(tab, ".bill") == "Bill {model.air.bill} Par 67 Tries left {5 - model.tries.size}"
  expect tab.is_disabled("Oxygen in the water") == (model.tries.size == 5)
  expect (tab.count(css(".bands svg")) == 1) == model.history.has(model.air)
  expect outline(tab).map(whale => Int(whale.oxygen))
    == model.history.last_where(air => air != model.air)?.oxygen
  expect listed(tab) == model.tries.map(air => {
    result = if model.finished.has(air) { " | {air.result}" } else { "" }
    "60 t, 50%, {air.oxygen}% | {air.bill}{result}"
  })
}

test "a round follows the model, and never shows the future of a sixth whale" {
  set_time_limit(4m)
  var dice = random.new(each(1, 2, 3, 4))
  tab = open_tab("/")
  choose(tab, "Hold Your Breath")
  var winning_bills = List<Int>()
  for _ in 0..2 {
    var model = Model {}, foreseen = Set<Whale>(), steps_when_locked = 0
    while steps_when_locked < 8 {
      match dice.below(7) {
        0..=2 if model.tries.size < 5 => {
          others = Air.all.filter(air => air != model.air)
          model.show(others[dice.below(others.size)])
          tab.type("Oxygen in the water", "{model.air.oxygen}")
        }
        0..=3 if not model.tries.is_empty() => {
          place = dice.below(model.tries.size)
          model.show(model.tries[place])
          press_try(tab, place + 1)
        }
        4 => {
          model.run_to(model.tick % 368, is_playing: not model.is_playing)
          tab.click(css(".play"))
        }
        else => {
          ticks = [0, 367, 368].filter(tick => tick != model.tick)
          model.run_to(ticks[dice.below(2)], is_playing: false)
          tab.type(time_slider, "{model.tick}")
        }
      }

      expect_to_match(tab, model)
      if tab.count(css(".bands svg, .plate")) > 0 { foreseen.add(on_show(tab)) }
      if outline(tab) is some(whale) { foreseen.add(whale) }
      if model.tries.size == 5 { steps_when_locked += 1 }
    }

    expect foreseen.has(Whale {}) and foreseen.size == 6
    expect_one_instant(tab)
    winning_bills += model.finished.filter(air => air.wins).map(air => air.bill)
    tab.click("Start again")
  }

  best = winning_bills.min() else panic("this session never won")
  tab.click("Today's specials")
  expect tab.texts(css(".best"))[0].ends_with("Your best bill is {best}")
}
