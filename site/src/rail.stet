// The input under the three sliders and the timeline. A browser moves the thumb to a finger as it
// lands, even one that's about to scroll. So this turns that move down, and makes it once the
// finger has proved to be tapping or dragging.
//
// This file alone decides when a slider is let go:
// - A mouse or a finger lets go as it lifts or is canceled, unless the finger was scrolling.
// - The keys let go when the slider loses the focus, or when a pointer takes hold of another.
// - Anything else, such as a screen reader, lets go with each change that it makes.
import ./touch { Touch }
import ./whale { Slider }

// The slider that last had a key pressed, unless a pointer has taken hold of one since.
var keyed: Slider? = none

// `on.let_go` can come twice for one drag, or for a slider that hasn't moved. The timeline has no
// `slider`, since nothing waits for its drags to end.
//
// The input has no style of its own. A style sheet only reaches into another file's view if it's
// given a class, so each caller passes class="rail" and styles that.
pub view Rail(setting: Int, slider: Slider? = none, on.slide: Int, on.let_go: Slider, ...input) {
  // The finger or pen that's on the rail, and where it would have put the thumb.
  var touch: Touch? = none
  var withheld: Int? = none

  fn press(pointer: PointerEvent) {
    if not (pointer.touch or pointer.pen) {
      take_from_keys()
    } else if @touch is none {
      @touch = :undecided(pointer.client_x, pointer.client_y)
      @withheld = none
    } else {
      // Two fingers on one rail aren't a tap.
      give_way()
    }
  }

  fn follow(pointer: PointerEvent) {
    if not (pointer.touch or pointer.pen) or @touch is some(:dragging) { return }
    @touch = @touch?.moved_to(pointer.client_x, pointer.client_y)
    if @touch is some(:dragging) { take_hold() }
  }

  fn take_hold() {
    take_from_keys()
    if @withheld is some(landed_at) { on.slide(landed_at) }
  }

  fn give_way() {
    if @touch is not some(:dragging) { @touch = :scrolling }
  }

  // The rest are the ways in which a drag ends.
  fn let_go() {
    if slider is some(held) { on.let_go(held) }
  }

  // A finger that's still undecided has tapped, which is a whole drag at once.
  fn lift() {
    if @touch is some(:undecided(_, _)) { take_hold() }
    if @touch is not some(:scrolling) { let_go() }
    @touch = none
  }

  // The browser has taken the pointer. A finger can still move the thumb, until its touch ends.
  fn cancel(pointer: PointerEvent) {
    if @touch is none | some(:dragging) { let_go() }
    @touch = if pointer.touch { :scrolling } else { none }
  }

  // A pointer can move this slider before the one that had the keys has lost the focus.
  fn take_from_keys() {
    if slider is none { return }
    if @keyed is some(other) and other != slider { on.let_go(other) }
    @keyed = none
  }

  // The browser also reports a change for each press of a key, but those are all one drag.
  fn commit() {
    if @keyed != slider { let_go() }
  }

  // These two can't be on the input. If it heard moves as well as presses, Stet would capture the
  // mouse from its thumb, and if it heard changes, Stet wouldn't put back a withheld move.
  <div style.display="contents" on.pointermove={follow(event)} on.change={commit()}>
    <input
      type="range"
      ...
      value={setting}
      on.input={if @touch is none | some(:dragging) { on.slide(value) } else { @withheld = value }}
      on.pointerdown={press(event)}
      on.pointerup={lift()}
      on.pointercancel={cancel(event)}
      // A finger that lands while the page is scrolling has no pointer events.
      on.touchstart={if @touch is none { give_way() }}
      on.touchend={if @touch is some(:scrolling) { @touch = none }}
      on.touchcancel={@touch = none}
      on.keydown={if slider is not none { @keyed = slider }}
      on.blur={let_go()}
    />
  </div>
}
