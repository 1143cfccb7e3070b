// The page's state, and every way in which it can change.
import ./attempts { Attempts }
import ./clock { Tick, full_time }
import ./highlights
import ./meal { Meal }
import ./pace
import ./teams { Team }
import ./whale { Slider, Whale }

pub var backed = Team.mats
pub var whale = Whale {}
var tick: Tick = 0
pub var is_playing = false
var played = Attempts()

// The sliders that have moved and haven't been let go. Two fingers can hold two.
var dragged = Set<Slider>()

pub live dinner = Meal(@whale)
pub live script = highlights.find(@dinner)
pub live previous_whale = @played.previous(@whale)
pub live previous_dinner = @previous_whale.map(previous => Meal(previous))

// The one instant that's on show, which the page hands to every picture.
pub live now = @dinner.at(@tick)

pub fn back(team: Team) {
  claim @backed == team and @whale == old @whale and @tick == old @tick
  claim identical(@played, old @played)

  @backed = team
}

pub fn adjust(slider: Slider, setting: Int) {
  claim @whale == (old @whale).adjusted(slider, setting) and @tick == old @tick
  claim identical(@played, old @played) and @dragged.has(slider)

  @whale = @whale.adjusted(slider, setting)
  @dragged.add(slider)
}

// At fifty years, the end of the last drag settles on a whale.
pub fn let_go(slider: Slider) {
  claim @whale == old @whale and @tick == old @tick
  claim every other: Slider {
    @dragged.has(other) == (other != slider and (old @dragged).has(other))
  }

  claim @played.previous(@whale) == old @played.previous(@whale)
  claim if @tick == full_time and @dragged.is_empty() {
    @played.is_latest(@whale)
  } else {
    identical(@played, old @played)
  }

  _ = @dragged.swap_remove(slider)
  record_if_settled()
}

fn record_if_settled() {
  if @tick == full_time and @dragged.is_empty() { @played.record(@whale) }
}

pub fn serve(chosen: Whale) {
  claim @whale == chosen and @tick == old @tick
  claim @played.previous(chosen) == old @played.previous(chosen)
  claim if @tick == full_time { @played.is_latest(chosen) } else { identical(@played, old @played) }

  @whale = chosen
  if @tick == full_time { @played.record(chosen) }
}

pub fn scrub(to: Tick) {
  claim @tick == to and @whale == old @whale
  claim @played.is_latest(@whale) and @played.previous(@whale) == old @played.previous(@whale)

  @is_playing = false
  @tick = to
  @played.record(@whale)
}

pub fn play_or_pause() {
  claim @whale == old @whale
  claim @played.is_latest(@whale) and @played.previous(@whale) == old @played.previous(@whale)

  if @tick == full_time { @tick = 0 }
  @is_playing = not @is_playing
  @played.record(@whale)
}

task run_clock {
  run while @is_playing

  var overdue = 0s
  while @tick < full_time {
    length = pace.step_length(@script, @now) - overdue
    due = Clock.monotonic() + length
    await sleep(max(0s, length))
    @tick += 1

    // Timers run late. That's only made up on an empty seabed, and never out of a new remark's
    // time.
    is_hurrying = @now.ledger.remaining() == 0 and @script.all(told => told.tick != @tick)
    overdue = if is_hurrying { Clock.monotonic() - due } else { 0s }
  }

  @is_playing = false
  record_if_settled()
}
