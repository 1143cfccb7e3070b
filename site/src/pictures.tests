// Reads each picture back, and compares it with the one instant that the controls ask for.
import test_tabs { BrowserTab, css, open_tab }
import ./clock { Tick, full_time }
import ./helpers { drag_to_tick, on_show, rig, tenths, text_of, tick_on_show }
import ./highlights
import ./meal { Instant, Meal }
import ./patter
import ./teams { Food, Team }
import ./turns
import ./whale { Whale }

with test_tabs

pub fn expect_one_instant(tab: BrowserTab) {
  dinner = Meal(on_show(tab))
  now = dinner.at(tick_on_show(tab))
  expect tab.texts(css(".when, .clock")) == List.filled(4, clock.describe(now.tick))
  expect_carcass(tab, now)
  expect_queue(tab, now)
  expect_race(tab, now)
  expect_timeline(tab, now)
  expect_commentary(tab, dinner, now)
}

// A remark is only known to be true when it's made, so each one on show has to say when that was.
fn expect_commentary(tab: BrowserTab, dinner: Meal, now: Instant) {
  var dated = List<Text>()
  script = highlights.find(dinner)
  for tick in reverse 0..=now.tick {
    events = script.filter(told => told.tick == tick).map(told => told.event)
    by_size = events.sorted_by(event => (event is :wins(_) | :dead_heat, event is :takes_lead(_)))
    biggest = by_size.last() else continue
    others = events.filter(event => event != biggest).map(event => " {patter.clipped(event)}")
    dated.push("{clock.describe(tick)}: {patter.line(biggest)}{others.join("")}")
  }

  expect tab.texts(css(".remark, .earlier")) == dated[..min(2, dated.size)]
}

fn expect_carcass(tab: BrowserTab, now: Instant) {
  whole = now.ledger
  expect tenths(tab, ".larder b") == Food.all.map(food => Int(whole.left(food)))
  expect (tab.count(css(".flesh")) > 0) == (whole.left(:flesh) > 0)
  expect (tab.count(css(".bone")) > 0) == (whole.left(:bone) > 0)
  expect (tab.count(css(".sold-out")) > 0) == (whole.remaining() == 0)
  expect tab.count(css(".crumb")) == whole.left(:scraps).ceil_div(3)
  expect tab.count(css(".speck")) == whole.drifted / 5

  // A rib's gold core would be 8 units wide if the skeleton were all oil.
  if tab.count(css(".rib")) > 0 {
    width = tab.attribute(css(".rib:first-of-type :last-child"), "stroke-width") else ""
    core = width.to_float() else panic("a rib has no core")
    oil = F64(whole.left(:oil))
    expect (core / 8.0 - oil / (oil + F64(whole.left(:bone)))).abs() < 0.0051
  }

  full_crowds = [6.0, 11.0, 20.0, 16.0]
  for i, team in Team.all {
    seated = (now.crowd(team) * full_crowds[i]).round()
    expect F64(tab.count(css(".diner-{team.name}"))) == match turns.mood(now, team) {
      :waiting | :finished => 0.0
      :gasping if whole.score(team) == 0 => 0.0
      :eating | :gasping => max(1.0, seated)
    }
  }
}

fn expect_queue(tab: BrowserTab, now: Instant) {
  (tickets, doings) = (tab.texts(css(".party .name")), tab.texts(css(".party .doing")))
  for place, team in turns.queue(now) {
    party = ".party.team-{team.name}"
    mood = turns.mood(now, team)
    number = if mood == :finished { "" } else { "{place + 1}. " }
    expect tickets[Int(team)] == "{number}{team.nickname}"
    speed = "{turns.kilograms_a_year(now, team)} kg a year"
    expect doings[Int(team)].replace(",", "").lower_ascii() == match mood {
      :eating => speed
      :gasping if now.ledger.score(team) > 0 => "gasping {speed}"
      else => "{mood.name}"
    }

    expect tab.count(css("{party} .mood-{mood.name}")) == 1
    expect F64(tab.count(css("{party} .supporter"))) == min(5.0, (now.crowd(team) * 6.0).round())
  }

  expect (text_of(tab, ".door") == "Open") == (now.ledger.remaining() > 0)
}

fn expect_race(tab: BrowserTab, now: Instant) {
  scores = Team.all.map(team => Int(now.ledger.score(team)))
  expect tenths(tab, ".score") == scores
  expect Team.all.map(team => tab.count(css(".team-{team.name} .plate")))
    == scores.map(score => score.ceil_div(10))
  expect tab.texts(css(".lane:has(.leading) .name"))
    == now.ledger.leaders().map(team => "{team.nickname}")
}

fn expect_timeline(tab: BrowserTab, now: Instant) {
  whole = now.ledger
  expect tenths(tab, ".sum span b") == [whole.eaten(), whole.drifted, whole.remaining()]
}

// The queue's order seldom changes, so only a visit to every step is sure to find it a step late.
test "every picture keeps up with the clock at each step of a meal" {
  set_time_limit(2m)
  (from, to) = each((0, 92), (92, 184), (184, 276), (276, full_time))
  tab = open_tab("/")
  for tick in from..=to {
    drag_to_tick(tab, tick)
    expect tick_on_show(tab) == tick
    expect_one_instant(tab)
  }
}

test "every picture follows a change of whale, at any time" (whale: Whale, tick: Tick) {
  tab = open_tab("/")
  drag_to_tick(tab, tick)
  rig(tab, whale)
  expect_one_instant(tab)
}
