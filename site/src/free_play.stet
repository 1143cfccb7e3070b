// Free play, in which the player may back any team and try any number of whales.
import ./attempts { Attempts }
import ./clock { Tick, full_time }
import ./commands { Command }
import ./teams { Team }
import ./whale { Slider, Whale }

pub type FreePlay {
  pub readonly backed: Team,
  pub readonly whale: Whale,
  pub readonly tick: Tick,
  pub readonly played: Attempts,

  // The sliders that have moved and haven't been let go. Two fingers can hold two.
  dragged: Set<Slider>,
}

pub fn FreePlay.new() -> FreePlay {
  FreePlay { backed: :mats, whale: Whale {}, tick: 0, played: Attempts(), dragged: Set() }
}

pub fn FreePlay.outline(self) -> Whale? { @played.outline_for(@whale) }

pub fn FreePlay.after(self, command: Command) -> FreePlay {
  require if command is :adjust(slider, setting) { slider.low <= setting <= slider.high }

  // Each command changes its own part, and no other.
  claim result.backed == (if command is :back(team) { team } else { @backed })
  claim result.tick == (if command is :run_to(tick) | :step_to(tick) { tick } else { @tick })
  claim result.whale == match command {
    :adjust(slider, setting) => @whale.adjusted(slider, setting)
    :rig(whale) => whale
    else => @whale
  }

  claim every slider: Slider {
    result.dragged.has(slider) == match command {
      :adjust(moved, _) => slider == moved or @dragged.has(slider)
      :let_go(freed) => slider != freed and @dragged.has(slider)
      else => @dragged.has(slider)
    }
  }

  // Running the clock makes an attempt of the whale, and so does settling on it at fifty years.
  spec is_settled =
    command is :rig(_) or (command is :let_go(_) | :step_to(_) and result.dragged.is_empty())
  claim if command is :run_to(_) or (result.tick == full_time and is_settled) {
    result.played.is_latest(result.whale)
  } else {
    identical(result.played, @played)
  }

  // Making an attempt of a whale keeps its outline.
  claim result.outline() == @played.outline_for(result.whale)

  var next = self
  match command {
    :back(team) => next.backed = team
    :adjust(slider, setting) => {
      next.whale = @whale.adjusted(slider, setting)
      next.dragged.add(slider)
    }
    :let_go(slider) => _ = next.dragged.swap_remove(slider)
    :rig(whale) => next.whale = whale
    :run_to(tick) | :step_to(tick) => next.tick = tick
  }

  if makes_attempt(command, next.tick == full_time, next.dragged.is_empty()) {
    next.played.record(next.whale)
  }

  next
}

// A drag makes no attempt of the whales that it passes. The coach's whale isn't one of those, so it
// counts even while a slider is held.
table makes_attempt(command: Command, is_full_time: Bool, is_hands_off: Bool) -> Bool {
  :run_to(_)                | _    | _    => true
  :rig(_)                   | true | _    => true
  :let_go(_) or :step_to(_) | true | true => true
  _                         | _    | _    => false
}

// Free play as it waits under a round. Its drags are forgotten, since a slider that's locked under
// a finger may never say that it was let go.
pub fn FreePlay.set_aside(self) -> FreePlay {
  claim identical(result, FreePlay { ..self, dragged: result.dragged })
  claim result.dragged.is_empty()

  FreePlay { ..self, dragged: Set() }
}
