// The page's state, and every way in which it can change.
import ./attempts { Attempts }
import ./clock { Tick, full_time }
import ./highlights
import ./meal { Meal }
import ./pace
import ./rounds { Round }
import ./specials { Special }
import ./teams { Team }
import ./whale { Slider, Whale }

data FreePlay { backed: Team, whale: Whale, tick: Tick, played: Attempts }

// A round takes over the page, and free play waits underneath it.
var free = FreePlay { backed: :mats, whale: Whale {}, tick: 0, played: Attempts() }
pub var round: Round? = none
pub var is_playing = false

// The sliders that have moved in free play and haven't been let go. Two fingers can hold two.
var dragged = Set<Slider>()

pub live backed = @round?.special.team else @free.backed
pub live whale = @round?.whale else @free.whale
live tick: Tick = @round?.tick else @free.tick
pub live shows_future = @round?.shows_future() else true

pub live previous_whale = if @round is some(round) {
  round.outline()
} else {
  @free.played.previous(@free.whale)
}

pub live dinner = Meal(@whale)
pub live script = highlights.find(@dinner)
pub live previous_dinner = @previous_whale.map(previous => Meal(previous))

// The one instant that's on show, which the page hands to every picture.
pub live now = @dinner.at(@tick)

pub fn start_round(special: Special) {
  claim @backed == special.team and @whale == special.house and @tick == 0 and not @is_playing
  claim @round?.tries_left() == 5 and @previous_whale is none
  claim identical(@free, old @free)

  @round = Round(special)
  @is_playing = false

  // A slider that's locked under a finger may never say that it was let go.
  @dragged.clear()
}

pub fn leave_round() {
  claim @round is none and not @is_playing and identical(@free, old @free)

  @round = none
  @is_playing = false
}

pub fn back(team: Team) {
  claim @backed == (if @round is none { team } else { old @backed })
  claim @whale == old @whale and @tick == old @tick and identical(@free.played, old @free.played)
  claim @round is none or identical(@free, old @free)

  if @round is none { @free.backed = team }
}

pub fn is_locked(slider: Slider) -> Bool { @round?.is_locked(slider) else false }

pub fn adjust(slider: Slider, setting: Int) {
  claim if is_locked(slider) {
    identical(@round, old @round)
  } else {
    @whale == (old @whale).adjusted(slider, setting)
  }

  claim if @round is none {
    @tick == old @tick and identical(@free.played, old @free.played) and @dragged.has(slider)
  } else {
    identical(@free, old @free) and (is_locked(slider) or (@tick == 0 and not @is_playing))
  }

  if is_locked(slider) { return }
  if edit @round is some(round) {
    round.adjust(slider, setting)
    @is_playing = false
  } else {
    @free.whale = @free.whale.adjusted(slider, setting)
    @dragged.add(slider)
  }
}

// At fifty years, the end of the last drag settles on a whale. No drag in a round ends there.
pub fn let_go(slider: Slider) {
  claim @whale == old @whale and @tick == old @tick
  claim every other: Slider {
    @dragged.has(other) == (other != slider and (old @dragged).has(other))
  }

  claim @previous_whale == old @previous_whale
  claim if @round is none and @tick == full_time and @dragged.is_empty() {
    @free.played.is_latest(@whale)
  } else {
    identical(@free, old @free)
  }

  _ = @dragged.swap_remove(slider)
  record_if_settled()
}

fn record_if_settled() {
  if @round is none and @free.tick == full_time and @dragged.is_empty() {
    @free.played.record(@free.whale)
  }
}

pub fn serve(chosen: Whale) {
  claim @whale == (if @round is none { chosen } else { old @whale }) and @tick == old @tick
  claim @round is none or identical(@free, old @free)
  claim @free.played.previous(chosen) == old @free.played.previous(chosen)
  claim if @round is none and @tick == full_time {
    @free.played.is_latest(chosen)
  } else {
    identical(@free.played, old @free.played)
  }

  if @round is not none { return }
  @free.whale = chosen
  if @free.tick == full_time { @free.played.record(chosen) }
}

pub fn bring_back(place: Int) {
  claim @tick == 0 and not @is_playing and identical(@free, old @free)

  edit current = @round else panic("only a round has tries")
  current.bring_back(place)
  @is_playing = false
}

pub fn scrub(to: Tick) {
  claim @tick == to and @whale == old @whale and @previous_whale == old @previous_whale
  claim if @round is none { @free.played.is_latest(@whale) } else { identical(@free, old @free) }
  claim @shows_future

  @is_playing = false
  run_to(to)
}

pub fn play_or_pause() {
  claim @whale == old @whale and @previous_whale == old @previous_whale
  claim if @round is none { @free.played.is_latest(@whale) } else { identical(@free, old @free) }
  claim @shows_future

  @is_playing = not @is_playing
  run_to(if @tick == full_time { 0 } else { @tick })
}

// The player moves the clock, which makes an attempt of the whale.
fn run_to(to: Tick) {
  set_clock(to)
  if @round is none { @free.played.record(@free.whale) }
}

fn set_clock(to: Tick) {
  claim @round is none or identical(@free, old @free)

  if edit @round is some(round) { round.run_to(to) } else { @free.tick = to }
}

task run_clock {
  run while @is_playing

  var overdue = 0s
  while @tick < full_time {
    length = pace.step_length(@script, @now) - overdue
    due = Clock.monotonic() + length
    await sleep(max(0s, length))
    set_clock(@tick + 1)

    // Timers run late. That's only made up on an empty seabed, and never out of a new remark's
    // time.
    is_hurrying = @now.ledger.remaining() == 0 and @script.all(told => told.tick != @tick)
    overdue = if is_hurrying { Clock.monotonic() - due } else { 0s }
  }

  @is_playing = false
  record_if_settled()
}
