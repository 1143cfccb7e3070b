// How fast the clock runs during play. It keeps one pace from each remark to the next.
import ./clock { full_time }
import ./highlights { Highlight }
import ./meal { Instant }

const usual_step_ms = 80

// These leave a margin inside a second and a half, and two seconds, for drawing the page.
const reading_ms = 1520
const dawdling_ms = 1850

// How long an instant stays on show.
pub fn step_length(script: [Highlight], now: Instant) -> Duration {
  require not now.is_full_time()

  last = script.last_where(told => told.tick <= now.tick) else panic("the touchdown is always told")
  next = script.first_where(told => told.tick > now.tick) else panic("the result is always told")
  Duration.from_ms(step_ms(next.tick - last.tick, now.ledger.remaining() == 0))
}

// The length of each of the steps for which a remark is up.
fn step_ms(steps: Int, is_sold_out: Bool) -> Int {
  require 1 <= steps <= full_time

  // There's time to read every remark, and no long wait on an empty seabed.
  claim result * steps >= 1500
  claim if is_sold_out { result * steps <= 2000 }

  // The clock slows only where it has to, and not by much more, and never hurries past any whale.
  claim if result > 80 { 80 * steps < 1500 and result * steps < 1600 }
  claim if result < 80 { is_sold_out }

  unhurried = max(usual_step_ms, reading_ms.ceil_div(steps))
  if is_sold_out { min(unhurried, dawdling_ms / steps) } else { unhurried }
}
