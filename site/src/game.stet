// The page's state, and every way in which it can change.
import ./attempts { Attempts }
import ./clock { Tick, full_time }
import ./meal { Meal }
import ./teams { Team }
import ./whale { Slider, Whale }

const tick_length = 80ms

pub var backed = Team.mats
pub var whale = Whale {}
var tick: Tick = 0
pub var is_playing = false
var played = Attempts()

pub live dinner = Meal(@whale)
pub live previous_whale = @played.previous(@whale)
pub live previous_dinner = @previous_whale.map(previous => Meal(previous))

// The one instant that's on show. The tick is private, so no picture can keep a time of its own.
pub live now = @dinner.at(@tick)

pub fn back(team: Team) { @backed = team }

pub fn adjust(slider: Slider, setting: Int) {
  claim identical(@played, old @played)

  @whale = @whale.adjusted(slider, setting)
}

pub fn serve(chosen: Whale) { @whale = chosen }

pub fn scrub(to: Tick) {
  claim @played.is_latest(@whale)

  @is_playing = false
  @tick = to
  @played.record(@whale)
}

pub fn play_or_pause() {
  claim @played.is_latest(@whale)

  if @tick == full_time { @tick = 0 }
  @is_playing = not @is_playing
  @played.record(@whale)
}

task run_clock {
  run while @is_playing

  while @tick < full_time {
    await sleep(tick_length)
    @tick += 1
  }

  @is_playing = false
  @played.record(@whale)
}
