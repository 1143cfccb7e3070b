// The race: a stack of dinner plates for each team, with its mascot riding on top.
import ./clock { Tick }
import ./creatures { Mascot }
import ./ledger { Bites, change, percent }
import ./meal { Instant, Meal }
import ./stacks
import ./teams { Team }

const bites_on_a_plate = 10

pub view Race(now: Instant, outline: Meal?, backed: Team) {
  live room = stacks.room(now, outline)

  <section id="race" class="race panel" aria-label="The race">
    <header class="caption">
      <h2>"The race"</h2>
      <span class="when">{clock.describe(now.tick)}</span>
    </header>
    <ul class="lanes">
      for team in Team.all {
        <Lane team={team} now={now} outline={outline} room={@room} is_backed={team == backed}/>
      }
    </ul>
    <p class="key">
      "One plate is 1% of the whale. "
      if outline is none {
        "Play it, then move a slider, and this attempt stays as an outline."
      } else {
        "Dashes show your last attempt at this time, and faint lines its finish."
      }
    </p>
  </section>
}

view Lane(team: Team, now: Instant, outline: Meal?, room: Int, is_backed: Bool) {
  live score = now.ledger.score(team)

  <li class="lane team-{team.name}" class.backed={is_backed}>
    <div class="column">
      <svg viewBox="-32 {-room} 64 {room}" preserveAspectRatio="none" aria-hidden="true">
        for height in 50..=room by 50 { <path class="rung" d="M-32 {-height}h64"/> }
        <Plates score={@score}/>
        if outline is some(dinner) {
          <Outline team={team} dinner={dinner} tick={now.tick}/>
        }
      </svg>
      <div class="rider" style.bottom="{F64(@score) * 100.0 / F64(room)}%">
        <b class="score" class.leading={now.ledger.leaders().has(team)}>{percent(@score)}</b>
        <Mascot team={team}/>
      </div>
    </div>
    <b class="name">{team.nickname}</b>
    if outline is some(dinner) {
      <span class="change">{change(dinner.at(now.tick).ledger.score(team), @score)}</span>
    }
  </li>
}

view Outline(team: Team, dinner: Meal, tick: Tick) {
  final_score = dinner.final_ledger().score(team)
  score = dinner.at(tick).ledger.score(team)

  <rect class="target" x="-31" y={-final_score} width="62" height={final_score} rx="3"/>
  <rect class="outline" x="-31" y={-score} width="62" height={score} rx="3"/>
}

// A stack is one unit tall for each bite, so a plate that's only begun is drawn thinner.
view Plates(score: Bites) {
  for plate in 0..score.ceil_div(bites_on_a_plate) {
    below = plate * bites_on_a_plate
    fullness = F64(min(score - below, bites_on_a_plate)) / F64(bites_on_a_plate)
    <g class="plate" transform="translate({wobble(plate)} {-below}) scale(1 {fullness})">
      <path class="bowl" d="M-23-7h46l-9 7h-28z"/>
      <rect class="rim" x="-26" y="-10" width="52" height="3.5" rx="1.5"/>
    </g>
  }
}

// How far a plate sits off center. Nobody down here has hands.
fn wobble(plate: Int) -> F64 {
  (1.6 * (F64(plate) * 2.4).sin() + 1.8 * (F64(plate) * 0.45).sin()).round_to(1)
}
