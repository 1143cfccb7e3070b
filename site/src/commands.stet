// What a control or the clock can ask of free play or a round.
import ./clock { Tick }
import ./teams { Team }
import ./whale { Slider, Whale }

pub type Command =
  | back(Team)
  | adjust(Slider, setting: Int)
  | let_go(Slider)
  | rig(Whale)     // The coach sets all three sliders.
  | run_to(Tick)   // The player runs the clock, by Play, Pause, the timeline or a pennant.
  | step_to(Tick)  // The clock moves on by itself, during play.
