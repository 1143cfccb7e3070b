// The page's state, and every way in which it can change.
import ./attempts { Attempts }
import ./clock { Tick, full_time }
import ./meal { Meal }
import ./teams { Team }
import ./whale { Slider, Whale }

const tick_length = 80ms

pub var backed = Team.mats
pub var whale = Whale {}
var tick: Tick = 0
pub var is_playing = false
var played = Attempts()

pub live dinner = Meal(@whale)
pub live previous_whale = @played.previous(@whale)
pub live previous_dinner = @previous_whale.map(previous => Meal(previous))

// The one instant that's on show, which the page hands to every picture.
pub live now = @dinner.at(@tick)

pub fn back(team: Team) {
  claim @backed == team and @whale == old @whale and @tick == old @tick
  claim identical(@played, old @played)

  @backed = team
}

pub fn adjust(slider: Slider, setting: Int) {
  claim @whale == (old @whale).adjusted(slider, setting) and @tick == old @tick
  claim identical(@played, old @played)

  @whale = @whale.adjusted(slider, setting)
}

pub fn serve(chosen: Whale) {
  claim @whale == chosen and @tick == old @tick
  claim identical(@played, old @played)

  @whale = chosen
}

pub fn scrub(to: Tick) {
  claim @tick == to and @whale == old @whale
  claim @played.is_latest(@whale) and @played.previous(@whale) == old @played.previous(@whale)

  @is_playing = false
  @tick = to
  @played.record(@whale)
}

pub fn play_or_pause() {
  claim @whale == old @whale
  claim @played.is_latest(@whale) and @played.previous(@whale) == old @played.previous(@whale)

  if @tick == full_time { @tick = 0 }
  @is_playing = not @is_playing
  @played.record(@whale)
}

task run_clock {
  run while @is_playing

  while @tick < full_time {
    await sleep(tick_length)
    @tick += 1
  }

  @is_playing = false
  @played.record(@whale)
}
