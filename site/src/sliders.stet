// The three sliders that set up the whale.
import icons { Icon }
import ./game
import ./rail { Rail }
import ./whale { Slider }

pub view Sliders() {
  for slider in Slider.all { <Control slider={slider}/> }
}

view Control(slider: Slider) {
  live setting = game.whale.setting(slider)
  live is_locked = game.is_locked(slider)

  <div class="slider slider-{slider.name}" class.locked={@is_locked}>
    <span class="name">
      {slider.label}
      if @is_locked {
        <span class="lock"><Icon name={icons.lock}/>"Locked"</span>
      }
    </span>
    <b class="reading">"{@setting}{slider.unit}"</b>
    <div class="track">
      <Rail
        class="rail"
        min={slider.low}
        max={slider.high}
        aria-label={slider.label}
        aria-valuetext="{@setting}{slider.unit}"
        slider={slider}
        setting={@setting}
        disabled={@is_locked}
        on.slide={game.apply(:adjust(slider, value))}
        on.let_go={game.apply(:let_go(value))}
      />
      if game.outline is some(outline) and outline.setting(slider) != @setting {
        <Ring slider={slider} setting={outline.setting(slider)}/>
      }
    </div>
    <small>{slider.low_word}</small>
    <small class="high">{slider.high_word}</small>
  </div>
}

view Ring(slider: Slider, setting: Int) {
  along = F64(setting - slider.low) / F64(slider.high - slider.low)

  <span
    class="ring"
    role="img"
    aria-label="It was {setting}{slider.unit}"
    style.--along="{along}"
  ></span>
}
