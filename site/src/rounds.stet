// One round of a special. It has its own whale and clock, so that nothing can run that clock
// without paying for the whale.
import ./attempts { Attempts }
import ./clock { Tick, full_time }
import ./ledger { Ledger }
import ./meal { Meal }
import ./specials { Medal, Special }
import ./teams { Team }
import ./whale { Slider, Whale }

pub const tries_in_a_round = 5

// A try has its final ledger once it has reached fifty years.
pub data Try { whale: Whale, final: Ledger? = none }

pub fn Try.medal(self, special: Special) -> Medal? {
  spec has_won = @final is some(final) and every rival: Team {
    rival == special.team or final.score(special.team) > final.score(rival)
  }

  claim if has_won { result == special.medal(special.bill(@whale)) } else { result is none }

  if (try @final).winner() != special.team { return none }
  special.medal(special.bill(@whale))
}

pub type Round {
  pub readonly special: Special,
  pub readonly whale: Whale,
  pub readonly tick: Tick,
  pub readonly tries: List<Try>,
  played: Attempts,
}
  // The clock and the outline only ever show the house whale, or one of at most five tries.
  claim @tries.size <= 5
  claim @tick == 0 or is_tried(@special, @tries, @whale)
  claim every current: Whale {
    if @played.outline_for(current) is some(outline) { is_tried(@special, @tries, outline) }
  }
  // Nobody pays for the house whale, or for a whale twice, or is left with one that they can't
  // play.
  claim every spent in @tries { spent.whale != @special.house }
  claim every later in 0..@tries.size {
    every earlier in 0..later { @tries[earlier].whale != @tries[later].whale }
  }
  claim @tries.size < 5 or is_tried(@special, @tries, @whale)
  // The locked slider never moves, and a try's result is its own whale's.
  claim @special.allows(@whale) and every spent in @tries { @special.allows(spent.whale) }
  claim every spent in @tries {
    spent.final is none or spent.final == Meal(spent.whale).at(full_time).ledger
  }
  claim every spent in @tries {
    if @tick == full_time and spent.whale == @whale { spent.final is not none }
  }

fn is_tried(special: Special, tries: [Try], whale: Whale) -> Bool {
  whale == special.house or tries.any(spent => spent.whale == whale)
}

pub fn Round.new(special: Special) -> Round {
  claim result.special == special and result.whale == special.house and result.tick == 0
  claim result.tries.is_empty() and result.outline() is none
  claim result.played.is_latest(special.house)

  var played = Attempts()
  played.record(special.house)
  Round { special, whale: special.house, tick: 0, tries: [], played }
}

pub fn Round.bill(self) -> Int { @special.bill(@whale) }
pub fn Round.tries_left(self) -> Int { tries_in_a_round - @tries.size }
pub fn Round.outline(self) -> Whale? { @played.outline_for(@whale) }

pub fn Round.shows_future(self) -> Bool {
  claim result == (@whale == @special.house or any spent in @tries { spent.whale == @whale })

  is_tried(@special, @tries, @whale)
}

pub fn Round.is_locked(self, slider: Slider) -> Bool {
  claim result == (slider == @special.locked or @tries.size == 5)

  slider == @special.locked or @tries_left() == 0
}

// The medal of the whale on show, while the clock is at fifty years.
pub fn Round.medal(self) -> Medal? {
  spec has_won = @tick == full_time and @whale != @special.house and @special.is_won_by(@whale)
  claim if has_won { result == @special.medal(@bill()) } else { result is none }

  if @tick != full_time { return none }
  (try @tries.first_where(spent => spent.whale == @whale)).medal(@special)
}

pub fn Round.adjust(edit self, slider: Slider, setting: Int) {
  claim @special == old @special and @tries == old @tries and identical(@played, old @played)
  claim if old @is_locked(slider) {
    identical(self, old self)
  } else {
    @whale == (old @whale).adjusted(slider, setting) and @tick == 0
  }

  if @is_locked(slider) { return }
  @whale = @whale.adjusted(slider, setting)
  @tick = 0
}

pub fn Round.bring_back(edit self, place: Int) {
  require 0 <= place < @tries.size
  claim @special == old @special and @tries == old @tries and identical(@played, old @played)
  claim @whale == @tries[place].whale and @tick == 0

  @whale = @tries[place].whale
  @tick = 0
}

pub fn Round.run_to(edit self, tick: Tick) {
  claim @special == old @special and @whale == old @whale and @tick == tick
  claim @played.is_latest(@whale) and @outline() == old @outline()

  // An untried whale costs one try, and no try is ever given back.
  claim @shows_future()
  claim @tries.size == old @tries.size + (if old @shows_future() { 0 } else { 1 })
  claim every place, spent in old @tries { @tries[place].whale == spent.whale }

  // A try gets its result at fifty years, and keeps it.
  claim every place, spent in @tries {
    had_result = place < old @tries.size and (old @tries)[place].final is not none
    (spent.final is not none) == (had_result or (spent.whale == @whale and tick == full_time))
  }

  whale = @whale
  if not @shows_future() { @tries.push(Try { whale }) }
  @tick = tick
  @played.record(whale)
  if tick == full_time and @tries.find_where(spent => spent.whale == whale) is some(place) {
    @tries[place].final = Meal(whale).final_ledger()
  }
}
