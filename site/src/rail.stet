// The browser's slider, made safe to scroll from. A browser moves the thumb to a finger as it
// lands, so this turns that move down, and makes it once the finger has proved to be tapping or
// dragging.
import ./touch { Touch }

// A pointer grabs the rail before it slides it, and then releases it. One that scrolls does none of
// those, and the keys only slide. Listen for `change` on a parent: Stet doesn't put back the thumb
// of an input that has `on.change`.
pub view Rail(setting: Int, on.grab, on.slide: Int, on.release, ...input) {
  var touch: Touch? = none
  var withheld: Int? = none

  fn press(pointer: PointerEvent) {
    if not (pointer.touch or pointer.pen) {
      on.grab()
    } else if @touch is none {
      @touch = :undecided(pointer.client_x, pointer.client_y)
      @withheld = none
    } else {
      // Two fingers on one rail aren't a tap.
      give_way()
    }
  }

  fn follow(pointer: PointerEvent) {
    if not (pointer.touch or pointer.pen) or @touch is some(:dragging) { return }
    @touch = @touch?.moved_to(pointer.client_x, pointer.client_y)
    if @touch is some(:dragging) { take_hold() }
  }

  fn take_hold() {
    on.grab()
    if @withheld is some(landed_at) { on.slide(landed_at) }
  }

  fn give_way() {
    if @touch is not some(:dragging) { @touch = :scrolling }
  }

  fn lift() {
    if @touch is some(:undecided(_, _)) { take_hold() }
    if @touch is not some(:scrolling) { on.release() }
    @touch = none
  }

  // The browser has taken the pointer. A finger can still move the thumb, until its touch ends.
  fn cancel(pointer: PointerEvent) {
    if @touch is none | some(:dragging) { on.release() }
    @touch = if pointer.touch { :scrolling } else { none }
  }

  // If the input heard moves as well as presses, Stet would capture the mouse from its thumb.
  <div style.display="contents" on.pointermove={follow(event)}>
    <input
      type="range"
      ...
      value={setting}
      on.input={if @touch is none | some(:dragging) { on.slide(value) } else { @withheld = value }}
      on.pointerdown={press(event)}
      on.pointerup={lift()}
      on.pointercancel={cancel(event)}
      // A finger that lands while the page is scrolling has no pointer events.
      on.touchstart={if @touch is none { give_way() }}
      on.touchend={if @touch is some(:scrolling) { @touch = none }}
      on.touchcancel={@touch = none}
    />
  </div>
}
