// The three sliders that set up the whale.
import ./game
import ./whale { Slider }

pub view Sliders() {
  for slider in Slider.all { <Control slider={slider}/> }
}

view Control(slider: Slider) {
  live setting = game.whale.setting(slider)

  <div class="slider slider-{slider.name}">
    <span class="name">{slider.label}</span>
    <b class="reading">"{@setting}{slider.unit}"</b>
    <div class="track">
      <input
        type="range"
        min={slider.low}
        max={slider.high}
        aria-label={slider.label}
        aria-valuetext="{@setting}{slider.unit}"
        value={@setting}
        on.input={game.adjust(slider, value)}
      />
    </div>
    <small>{slider.low_word}</small>
    <small class="high">{slider.high_word}</small>
  </div>
}
