// What a finger on a slider or the timeline means. Nobody can tell as it lands.

// Until it has gone this many pixels, a finger may only be tapping. Chromium allows the same.
const wobble = 15.0

pub type Touch = undecided(x: F64, y: F64) | dragging | scrolling

pub fn Touch.moved_to(self, x: F64, y: F64) -> Touch {
  // A touch makes up its mind once, and one that's heading up or down never starts a drag.
  claim match self {
    :undecided(from_x, from_y) => if (y - from_y).abs() > (x - from_x).abs() {
      result is not :dragging
    }
    :dragging => result is :dragging
    :scrolling => result is :scrolling
  }

  :undecided(from_x, from_y) = self else return self
  (across, down) = ((x - from_x).abs(), (y - from_y).abs())
  if across.hypot(down) <= wobble { return self }
  if across >= down { :dragging } else { :scrolling }
}
