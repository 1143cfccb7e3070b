// The three sliders that set up the whale.
import ./game
import ./whale { Slider }

pub view Sliders() {
  for slider in Slider.all { <Control slider={slider}/> }
}

view Control(slider: Slider) {
  live setting = game.whale.setting(slider)

  <div class="slider slider-{slider.name}">
    <span class="name">{slider.label}</span>
    <b class="reading">"{@setting}{slider.unit}"</b>
    <div class="track">
      <input
        type="range"
        min={slider.low}
        max={slider.high}
        aria-label={slider.label}
        aria-valuetext="{@setting}{slider.unit}"
        value={@setting}
        on.input={game.adjust(slider, value)}
      />
      if game.previous_whale is some(previous) and previous.setting(slider) != @setting {
        <Ring slider={slider} setting={previous.setting(slider)}/>
      }
    </div>
    <small>{slider.low_word}</small>
    <small class="high">{slider.high_word}</small>
  </div>
}

view Ring(slider: Slider, setting: Int) {
  along = F64(setting - slider.low) / F64(slider.high - slider.low)

  <span
    class="ring"
    role="img"
    aria-label="It was {setting}{slider.unit}"
    style.--along="{along}"
  ></span>
}
