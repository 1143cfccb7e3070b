// The three sliders that set up the whale.
import icons { Icon }
import ./game
import ./rail { Rail }
import ./whale { Slider }

// The slider that the keys are moving. Their drag lasts until the player leaves it.
var keyed: Slider? = none

pub view Sliders() {
  for slider in Slider.all { <Control slider={slider}/> }
}

view Control(slider: Slider) {
  live setting = game.whale.setting(slider)
  live is_locked = game.is_locked(slider)

  <div class="slider slider-{slider.name}" class.locked={@is_locked}>
    <span class="name">
      {slider.label}
      if @is_locked {
        <span class="lock"><Icon name={icons.lock}/>"Locked"</span>
      }
    </span>
    <b class="reading">"{@setting}{slider.unit}"</b>
    <div class="track" on.change={finish_tap(slider)}>
      <Rail
        class="rail"
        min={slider.low}
        max={slider.high}
        aria-label={slider.label}
        aria-valuetext="{@setting}{slider.unit}"
        setting={@setting}
        disabled={@is_locked}
        on.slide={game.adjust(slider, value)}
        on.keydown={@keyed = slider}
        on.blur={game.let_go(slider)}
        on.grab={grab(slider)}
        on.release={game.let_go(slider)}
      />
      if game.previous_whale is some(previous) and previous.setting(slider) != @setting {
        <Ring slider={slider} setting={previous.setting(slider)}/>
      }
    </div>
    <small>{slider.low_word}</small>
    <small class="high">{slider.high_word}</small>
  </div>
}

// A pointer can move this slider before the one that had the keys has lost the focus.
fn grab(slider: Slider) {
  if @keyed is some(other) and other != slider { game.let_go(other) }
  @keyed = none
}

// A tap moves the thumb only after the finger has lifted, so it's the change that ends it. The
// browser also reports a change for each press of a key.
fn finish_tap(slider: Slider) {
  if @keyed != slider { game.let_go(slider) }
}

view Ring(slider: Slider, setting: Int) {
  along = F64(setting - slider.low) / F64(slider.high - slider.low)

  <span
    class="ring"
    role="img"
    aria-label="It was {setting}{slider.unit}"
    style.--along="{along}"
  ></span>
}
