import test_tabs { BrowserTab, css }
import ./teams { Team }
import ./whale { Slider, Whale }

// Whales from all over the sliders, including every corner.
pub fn survey() -> List<Whale> {
  var whales = List<Whale>()
  for tonnes in 10..=150 by 28 {
    for oiliness in 10..=80 by 14 {
      for oxygen in 5..=100 by 19 { whales.push(Whale { tonnes, oiliness, oxygen }) }
    }
  }

  whales
}

// Steps with several events, from a search of every whale. The first is the only kind with five,
// and the rest have the longest news, or one kind of news against another.
pub const busy_steps: List<(Whale, Int)> = [
  (Whale { tonnes: 46, oiliness: 57, oxygen: 26 }, 328),
  (Whale { tonnes: 14, oiliness: 61, oxygen: 26 }, 268),
  (Whale { tonnes: 18, oiliness: 37, oxygen: 8 }, 268),
  (Whale { tonnes: 38, oiliness: 68, oxygen: 25 }, 328),
  (Whale { tonnes: 85, oiliness: 61, oxygen: 33 }, 368),
  (Whale { tonnes: 10, oiliness: 10, oxygen: 38 }, 213),
  (Whale { tonnes: 48, oiliness: 10, oxygen: 18 }, 107),
]

pub const time_slider = "Time since the whale landed"

// The first whale's pennants.
pub const bristles_lead = "Bristles take the lead: 5 years, 5 months"
pub const borers_lead = "Borers take the lead: 18 years, 9 months"

// The places on the timeline that the tests visit.
pub table When | tick: Int {
  touchdown    | 0
  year_1       | 52
  year_3       | 117
  year_10      | 208
  year_30      | 288
  year_50      | 368
}

pub fn drag_to(tab: BrowserTab, when: When) { tab.type(time_slider, "{when.tick}") }

pub fn rig(tab: BrowserTab, whale: Whale) {
  for slider in Slider.all { tab.type(slider.label, "{whale.setting(slider)}") }
}

pub fn choose(tab: BrowserTab, special: Str) {
  tab.click("Today's specials")
  tab.click(special)
}

pub fn play_out(tab: BrowserTab, whale: Whale) {
  for slider in Slider.all {
    setting = whale.setting(slider)
    if position(tab, slider) != setting { tab.type(slider.label, "{setting}") }
  }

  drag_to(tab, :year_50)
}

// Each listed try, as in "60 t, 50%, 7% | 83 | +10.6 | Bronze".
pub fn listed(tab: BrowserTab) -> List<Text> {
  List.filled_by(tab.count(css(".try")), place => {
    cells = tab.texts(css("li:nth-child({place + 1}) .try > :not(:first-child)"))
    cells.filter(cell => not cell.is_empty()).join(" | ")
  })
}

pub fn press_try(tab: BrowserTab, number: Int) { tab.click(css("li:nth-child({number}) .try")) }

// Each pennant's name, in the page's order.
pub fn pennant_names(tab: BrowserTab) -> List<Text> {
  List.filled_by(tab.count(css(".pennant")), place => {
    tab.name_of(css(".pennant:nth-child({place + 1})"))
  })
}

pub fn teams_with_trophies(tab: BrowserTab) -> List<Team> {
  Team.all.filter(team => tab.count(css(".team-{team.name} .trophy")) == 1)
}

fn number_on(tab: BrowserTab, control: Str) -> Int {
  tab.value(control).to_int() else panic("{control} isn't at a whole number")
}

pub fn position(tab: BrowserTab, slider: Slider) -> Int { number_on(tab, slider.label) }
pub fn tick_on_show(tab: BrowserTab) -> Int { number_on(tab, time_slider) }

pub fn on_show(tab: BrowserTab) -> Whale {
  Whale {
    tonnes: position(tab, :size),
    oiliness: position(tab, :oil),
    oxygen: position(tab, :oxygen),
  }
}

// The whale to beat, as the sliders' rings give it. A slider has a ring just where that whale
// differs from the one on show, and the race has its four outlines whenever there's a ring.
pub fn outline(tab: BrowserTab) -> Whale? {
  rings = tab.count(css(".ring"))
  expect tab.count(css(".outline")) == (if rings == 0 { 0 } else { 4 })
  if rings == 0 { return none }

  var whale = on_show(tab)
  for slider in Slider.all {
    ring = css(".slider-{slider.name} .ring")
    if tab.count(ring) == 0 { continue }
    setting = tab.name_of(ring).strip_prefix("It was ")?.strip_suffix(slider.unit)?.to_int()
      else panic("odd ring")
    expect setting != whale.setting(slider)
    whale = whale.adjusted(slider, setting)
  }

  whale
}

// How far along a slider its thumb's middle is, at a setting.
pub fn thumb_x(tab: BrowserTab, slider: Slider, setting: Int) -> F64 {
  along = F64(setting - slider.low) / F64(slider.high - slider.low)
  11.0 + (tab.bounding_box(slider.label).width - 22.0) * along
}

// Takes a slider's thumb with the mouse, drags it through the settings, and keeps hold of it.
pub fn drag_through(tab: BrowserTab, slider: Slider, settings: [Int]) {
  tab.point_at(slider.label, thumb_x(tab, slider, position(tab, slider)), 14.0)
  tab.pointer_down()
  for setting in settings {
    tab.point_at(slider.label, thumb_x(tab, slider, setting), 14.0)
  }
}

// The text of the one element that matches.
pub fn text_of(tab: BrowserTab, selector: Str) -> Text {
  [text] = tab.texts(css(selector)) else panic("expected one match for {selector}")
  text
}

// Reads percentages such as "20.5%" back as tenths.
pub fn tenths(tab: BrowserTab, selector: Str) -> List<Int> {
  tab.texts(css(selector)).map(text => {
    text.replace(".", "").replace("%", "").to_int() else panic("{text} isn't a percentage")
  })
}
