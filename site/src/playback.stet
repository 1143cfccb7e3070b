// Moves the clock on during play, at the pace that pace.stet sets.
import ./game
import ./pace

task run_clock {
  run while game.is_playing

  var overdue = 0s
  while not game.now.is_full_time() {
    length = pace.step_length(game.script, game.now) - overdue
    due = Clock.monotonic() + length
    await sleep(max(0s, length))
    game.step()

    // Timers run late. That's only made up on an empty seabed, and never out of a new remark's
    // time.
    is_hurrying =
      game.now.ledger.remaining() == 0 and game.script.all(told => told.tick != game.now.tick)
    overdue = if is_hurrying { Clock.monotonic() - due } else { 0s }
  }
}
