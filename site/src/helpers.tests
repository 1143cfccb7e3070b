import test_tabs { BrowserTab, css }
import ./teams { Team }
import ./whale { Slider, Whale }

// Whales from all over the sliders, including every corner.
pub fn survey() -> List<Whale> {
  var whales = List<Whale>()
  for tonnes in 10..=150 by 28 {
    for oiliness in 10..=80 by 14 {
      for oxygen in 5..=100 by 19 { whales.push(Whale { tonnes, oiliness, oxygen }) }
    }
  }

  whales
}

// Steps with several events, from a search of every whale. The first is the only kind with five,
// and the rest have the longest news, or one kind of news against another.
pub const busy_steps: List<(Whale, Int)> = [
  (Whale { tonnes: 46, oiliness: 57, oxygen: 26 }, 328),
  (Whale { tonnes: 14, oiliness: 61, oxygen: 26 }, 268),
  (Whale { tonnes: 18, oiliness: 37, oxygen: 8 }, 268),
  (Whale { tonnes: 38, oiliness: 68, oxygen: 25 }, 328),
  (Whale { tonnes: 85, oiliness: 61, oxygen: 33 }, fifty_years),
  (Whale { tonnes: 10, oiliness: 10, oxygen: 38 }, 213),
  (Whale { tonnes: 48, oiliness: 10, oxygen: 18 }, 107),
]

pub const time_slider = "Time since the whale landed"

// The first whale's pennants.
pub const bristles_lead = "Bristles take the lead: 5 years, 5 months"
pub const borers_lead = "Borers take the lead: 18 years, 9 months"

// Steps of the timeline. They're written out, so that a slip in clock.stet can't move them too.
pub const ten_years = 208
pub const twenty_years = 248
pub const fifty_years = 368

// The places on the timeline that the tests visit.
pub table When | tick: Int {
  touchdown    | 0
  year_1       | 52
  year_3       | 117
  year_10      | ten_years
  year_30      | 288
  year_50      | fifty_years
}

pub fn drag_to_tick(tab: BrowserTab, tick: Int) { tab.type(time_slider, "{tick}") }
pub fn drag_to(tab: BrowserTab, when: When) { drag_to_tick(tab, when.tick) }

pub fn rig(tab: BrowserTab, whale: Whale) {
  for slider in Slider.all { tab.type(slider.label, "{whale.setting(slider)}") }
}

pub fn choose(tab: BrowserTab, special: Str) {
  tab.click("Today's specials")
  tab.click(special)
}

pub fn play_out(tab: BrowserTab, whale: Whale) {
  for slider in Slider.all {
    setting = whale.setting(slider)
    if position(tab, slider) != setting { tab.type(slider.label, "{setting}") }
  }

  drag_to(tab, :year_50)
}

// In All You Can Eat, these have the widest settings, bills and medals, and the last is a
// new best.
pub fn spend_five_tries(tab: BrowserTab) {
  for (oiliness, oxygen) in [(10, 100), (80, 5), (10, 5), (25, 15), (34, 17)] {
    play_out(tab, Whale { tonnes: 150, oiliness, oxygen })
  }
}

// Each listed try, as in "60 t, 50%, 7% | 83 | +10.6 | Bronze".
pub fn listed(tab: BrowserTab) -> List<Text> {
  List.filled_by(tab.count(css(".try")), place => {
    cells = tab.texts(css("li:nth-child({place + 1}) .try > :not(:first-child)"))
    cells.filter(cell => not cell.is_empty()).join(" | ")
  })
}

pub fn press_try(tab: BrowserTab, number: Int) { tab.click(css("li:nth-child({number}) .try")) }

// Each pennant's name, in the page's order.
pub fn pennant_names(tab: BrowserTab) -> List<Text> {
  List.filled_by(tab.count(css(".pennant")), place => {
    tab.name_of(css(".pennant:nth-child({place + 1})"))
  })
}

pub fn teams_with_trophies(tab: BrowserTab) -> List<Team> {
  Team.all.filter(team => tab.count(css(".team-{team.name} .trophy")) == 1)
}

fn number_on(tab: BrowserTab, control: Str) -> Int {
  tab.value(control).to_int() else panic("{control} isn't at a whole number")
}

pub fn position(tab: BrowserTab, slider: Slider) -> Int { number_on(tab, slider.label) }
pub fn tick_on_show(tab: BrowserTab) -> Int { number_on(tab, time_slider) }

pub fn on_show(tab: BrowserTab) -> Whale {
  Whale {
    tonnes: position(tab, :size),
    oiliness: position(tab, :oil),
    oxygen: position(tab, :oxygen),
  }
}

// The whale to beat, as the sliders' rings give it. A slider has a ring just where that whale
// differs from the one on show, and the race has its four outlines whenever there's a ring.
pub fn outline(tab: BrowserTab) -> Whale? {
  rings = tab.count(css(".ring"))
  expect tab.count(css(".outline")) == (if rings == 0 { 0 } else { 4 })
  if rings == 0 { return none }

  var whale = on_show(tab)
  for slider in Slider.all {
    ring = css(".slider-{slider.name} .ring")
    if tab.count(ring) == 0 { continue }
    setting = tab.name_of(ring).strip_prefix("It was ")?.strip_suffix(slider.unit)?.to_int()
      else panic("odd ring")
    expect setting != whale.setting(slider)
    whale = whale.adjusted(slider, setting)
  }

  whale
}

// Half the height of a slider's rail, and of a phone's timeline track, in pixels.
pub const rail_middle = 14.0
pub const track_middle = 12.0

const thumb_width = 22.0
const handle_width = 20.0

// How far along a slider its thumb's middle is, at a setting.
pub fn thumb_x(tab: BrowserTab, slider: Slider, setting: Int) -> F64 {
  along = F64(setting - slider.low) / F64(slider.high - slider.low)
  thumb_width / 2.0 + (tab.bounding_box(slider.label).width - thumb_width) * along
}

// The same for the timeline's handle.
pub fn handle_x(tab: BrowserTab, tick: Int) -> F64 {
  along = F64(tick) / F64(fifty_years)
  handle_width / 2.0 + (tab.bounding_box(time_slider).width - handle_width) * along
}

// Takes a slider's thumb with the mouse, drags it through the settings, and keeps hold of it.
pub fn drag_through(tab: BrowserTab, slider: Slider, settings: [Int]) {
  tab.point_at(slider.label, thumb_x(tab, slider, position(tab, slider)), rail_middle)
  tab.pointer_down()
  for setting in settings {
    tab.point_at(slider.label, thumb_x(tab, slider, setting), rail_middle)
  }
}

// The same with a finger, straight to one setting.
pub fn drag_with_finger(tab: BrowserTab, slider: Slider, setting: Int, finger: Int = 1) {
  from = thumb_x(tab, slider, position(tab, slider))
  tab.finger_down(slider.label, from, rail_middle, finger: finger)
  tab.finger_move(slider.label, thumb_x(tab, slider, setting), rail_middle, finger: finger)
}

// The text of the one element that matches.
pub fn text_of(tab: BrowserTab, selector: Str) -> Text {
  [text] = tab.texts(css(selector)) else panic("expected one match for {selector}")
  text
}

// Reads percentages such as "20.5%" back as tenths.
pub fn tenths(tab: BrowserTab, selector: Str) -> List<Int> {
  tab.texts(css(selector)).map(text => {
    text.replace(".", "").replace("%", "").to_int() else panic("{text} isn't a percentage")
  })
}
