// The page's state, and every way in which it can change.
import ./attempts { Attempts }
import ./clock { Tick, full_time }
import ./highlights
import ./meal { Meal }
import ./pace
import ./rounds { Round }
import ./specials { Special }
import ./teams { Team }
import ./whale { Slider, Whale }

data FreePlay { backed: Team, whale: Whale, tick: Tick, played: Attempts }

fn FreePlay.outline(self) -> Whale? { @played.previous(@whale) }
fn FreePlay.record(edit self) { @played.record(@whale) }

// A round takes over the page, and free play waits underneath it.
var free = FreePlay { backed: :mats, whale: Whale {}, tick: 0, played: Attempts() }
pub var round: Round? = none
pub var is_playing = false

// The sliders that have moved in free play and haven't been let go. Two fingers can hold two.
var dragged = Set<Slider>()

pub live backed = @round?.special.team else @free.backed
pub live whale = @round?.whale else @free.whale
live tick: Tick = @round?.tick else @free.tick
pub live shows_future = @round?.shows_future() else true

pub live previous_whale = if @round is some(round) { round.outline() } else { @free.outline() }

pub live dinner = Meal(@whale)
pub live script = highlights.find(@dinner)
pub live previous_dinner = @previous_whale.map(previous => Meal(previous))

// The one instant that's on show, which the page hands to every picture.
pub live now = @dinner.at(@tick)

pub fn is_locked(slider: Slider) -> Bool { @round?.is_locked(slider) else false }

pub fn start_round(special: Special) {
  claim identical(@round, some(Round(special))) and not @is_playing
  claim identical(@free, old @free)

  @round = Round(special)
  @is_playing = false

  // A slider that's locked under a finger may never say that it was let go.
  @dragged.clear()
}

pub fn leave_round() {
  claim @round is none and not @is_playing and identical(@free, old @free)

  @round = none
  @is_playing = false
}

pub fn back(team: Team) {
  claim if @round is none { @free.backed == team } else { identical(@free, old @free) }
  claim identical(@free, FreePlay { ..old @free, backed: @free.backed })
  claim identical(@round, old @round)

  if @round is none { @free.backed = team }
}

pub fn adjust(slider: Slider, setting: Int) {
  claim if old @round is none {
    @free.whale == (old @free.whale).adjusted(slider, setting) and @dragged.has(slider)
  }

  claim identical(@free, FreePlay { ..old @free, whale: @free.whale })
  claim if @round is some(round) {
    identical(@free, old @free)
      and (round.is_locked(slider) or (round.tick == 0 and not @is_playing))
  }

  if edit @round is some(round) {
    if round.is_locked(slider) { return }
    round.adjust(slider, setting)
    @is_playing = false
  } else {
    @free.whale = @free.whale.adjusted(slider, setting)
    @dragged.add(slider)
  }
}

// At fifty years, the end of the last drag settles on a whale. A round has no need of that, since
// only its clock can bring a whale there.
pub fn let_go(slider: Slider) {
  claim identical(@free, FreePlay { ..old @free, played: @free.played })
  claim every other: Slider {
    @dragged.has(other) == (other != slider and (old @dragged).has(other))
  }

  claim @free.outline() == old @free.outline()
  claim if @round is none and @free.tick == full_time and @dragged.is_empty() {
    @free.played.is_latest(@free.whale)
  } else {
    identical(@free, old @free)
  }

  _ = @dragged.swap_remove(slider)
  record_if_settled()
}

fn record_if_settled() {
  if @round is none and @free.tick == full_time and @dragged.is_empty() { @free.record() }
}

pub fn serve(chosen: Whale) {
  claim if @round is none { @free.whale == chosen } else { identical(@free, old @free) }
  claim @free.tick == old @free.tick and identical(@round, old @round)
  claim @free.played.previous(chosen) == old @free.played.previous(chosen)
  claim if @round is none and @free.tick == full_time {
    @free.played.is_latest(chosen)
  } else {
    identical(@free.played, old @free.played)
  }

  if @round is not none { return }
  @free.whale = chosen
  if @free.tick == full_time { @free.record() }
}

pub fn bring_back(place: Int) {
  claim @round?.tick == 0 and not @is_playing and identical(@free, old @free)

  edit current = @round else panic("only a round has tries")
  current.bring_back(place)
  @is_playing = false
}

pub fn scrub(to: Tick) {
  claim if @round is some(round) {
    round.tick == to and round.shows_future() and identical(@free, old @free)
  } else {
    @free.tick == to and @free.played.is_latest(@free.whale)
  }

  claim @free.whale == old @free.whale and @free.outline() == old @free.outline()
  claim not @is_playing

  @is_playing = false
  set_clock(to)
  if @round is none { @free.record() }
}

pub fn play_or_pause() {
  claim if @round is some(round) {
    round.shows_future() and identical(@free, old @free)
  } else {
    @free.played.is_latest(@free.whale)
  }

  claim @free.whale == old @free.whale and @free.outline() == old @free.outline()

  set_clock(if @tick == full_time { 0 } else { @tick })
  @is_playing = not @is_playing
  if @round is none { @free.record() }
}

fn set_clock(to: Tick) {
  claim if @round is some(round) {
    round.tick == to and round.shows_future() and identical(@free, old @free)
  } else {
    identical(@free, FreePlay { ..old @free, tick: to })
  }

  if edit @round is some(round) { round.run_to(to) } else { @free.tick = to }
}

task run_clock {
  run while @is_playing

  var overdue = 0s
  while @tick < full_time {
    length = pace.step_length(@script, @now) - overdue
    due = Clock.monotonic() + length
    await sleep(max(0s, length))
    set_clock(@tick + 1)

    // Timers run late. That's only made up on an empty seabed, and never out of a new remark's
    // time.
    is_hurrying = @now.ledger.remaining() == 0 and @script.all(told => told.tick != @tick)
    overdue = if is_hurrying { Clock.monotonic() - due } else { 0s }
  }

  @is_playing = false
  record_if_settled()
}
