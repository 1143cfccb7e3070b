// The page's state, and every way in which it can change. The rules are FreePlay's and Round's, and
// this hands each command to whichever of them has the page.
import ./clock { Tick, full_time }
import ./commands { Command }
import ./free_play { FreePlay }
import ./highlights
import ./meal { Meal }
import ./rounds { Round }
import ./specials { Special }
import ./whale { Slider }

// A round takes over the page, and free play waits underneath it.
var free = FreePlay()
pub var round: Round? = none
pub var is_playing = false

pub live backed = @round?.special.team else @free.backed
pub live whale = @round?.whale else @free.whale
live tick: Tick = @round?.tick else @free.tick
pub live shows_future = @round?.shows_future() else true

pub live outline = if @round is some(round) { round.outline() } else { @free.outline() }

pub live dinner = Meal(@whale)
pub live script = highlights.find(@dinner)
pub live outline_dinner = @outline.map(it => Meal(it))

// The one instant that's on show, which the page hands to every picture.
pub live now = @dinner.at(@tick)

pub fn is_locked(slider: Slider) -> Bool { @round?.is_locked(slider) else false }

pub fn apply(command: Command) {
  claim if old @round is none {
    @round is none and identical(@free, (old @free).after(command))
  } else {
    @round is not none and identical(@free, old @free)
  }

  claim if @round is some(round) {
    match command {
      :adjust(slider, _) => round.is_locked(slider) or (round.tick == 0 and not @is_playing)
      :run_to(to) | :step_to(to) => round.tick == to and round.shows_future()
      :back(_) | :let_go(_) | :rig(_) => identical(@round, old @round)
    }
  }

  if edit @round is some(round) {
    match command {
      :adjust(slider, setting) => {
        if round.is_locked(slider) { return }
        round.adjust(slider, setting)
        @is_playing = false
      }
      :run_to(to) | :step_to(to) => round.run_to(to)

      // A special has its own team and no rigging, and only its clock can make an attempt.
      :back(_) | :let_go(_) | :rig(_) => {}
    }
  } else {
    @free = @free.after(command)
  }
}

pub fn start_round(special: Special) {
  claim identical(@round, some(Round(special))) and not @is_playing
  claim identical(@free, (old @free).set_aside())

  @free = @free.set_aside()
  @round = Round(special)
  @is_playing = false
}

pub fn leave_round() {
  claim @round is none and not @is_playing and identical(@free, old @free)

  @round = none
  @is_playing = false
}

pub fn bring_back(place: Int) {
  claim @round?.tick == 0 and not @is_playing and identical(@free, old @free)

  edit current = @round else panic("only a round has tries")
  current.bring_back(place)
  @is_playing = false
}

pub fn scrub(to: Tick) {
  claim if @round is some(round) {
    round.tick == to and round.shows_future() and identical(@free, old @free)
  } else {
    @free.tick == to and @free.played.is_latest(@free.whale)
  }

  claim @free.whale == old @free.whale and @free.outline() == old @free.outline()
  claim not @is_playing

  @is_playing = false
  apply(:run_to(to))
}

pub fn play_or_pause() {
  claim if @round is some(round) {
    round.shows_future() and identical(@free, old @free)
  } else {
    @free.played.is_latest(@free.whale)
  }

  claim @free.whale == old @free.whale and @free.outline() == old @free.outline()

  apply(:run_to(if @tick == full_time { 0 } else { @tick }))
  @is_playing = not @is_playing
}

// One step of play, which stops at fifty years. playback.stet says when to take it.
pub fn step() {
  apply(:step_to(@tick + 1))
  if @tick == full_time { @is_playing = false }
}
