// The race: a stack of dinner plates for each team, with its mascot riding on top.
import ./creatures { Mascot }
import ./ledger { Bites, percent }
import ./meal { Instant }
import ./teams { Team }
import ./clock

const bites_on_a_plate = 10

// The picture has room for this many bites, and zooms out for a stack that grows taller.
const least_room = 230

pub view Race(now: Instant, backed: Team) {
  live room = max(least_room, tallest(now))

  <section class="race panel" aria-label="The race">
    <header class="caption">
      <h2>"The race"</h2>
      <span class="when">{clock.describe(now.tick)}</span>
    </header>
    <ul class="lanes">
      for team in Team.all {
        score = now.ledger.score(team)
        <li class="lane team-{team.name}" class.backed={team == backed}>
          <div class="column">
            <svg viewBox="-32 {-@room} 64 {@room}" preserveAspectRatio="none" aria-hidden="true">
              <Plates score={score}/>
            </svg>
            <div class="rider" style.bottom="{F64(score) * 100.0 / F64(@room)}%">
              <b class="score" class.leading={now.ledger.leaders().has(team)}>{percent(score)}</b>
              <Mascot team={team}/>
            </div>
          </div>
          <b class="name">{team.nickname}</b>
        </li>
      }
    </ul>
    <p class="key">"One plate is 1% of the whale."</p>
  </section>
}

fn tallest(now: Instant) -> Int {
  Team.all.map(team => Int(now.ledger.score(team))).max() else 0
}

// A stack is one unit tall for each bite, so a plate that's only begun is drawn thinner.
view Plates(score: Bites) {
  for plate in 0..score.ceil_div(bites_on_a_plate) {
    below = plate * bites_on_a_plate
    fullness = F64(min(score - below, bites_on_a_plate)) / F64(bites_on_a_plate)
    <g class="plate" transform="translate({wobble(plate)} {-below}) scale(1 {fullness})">
      <path class="bowl" d="M-23-7h46l-9 7h-28z"/>
      <rect class="rim" x="-26" y="-10" width="52" height="3.5" rx="1.5"/>
    </g>
  }
}

// How far a plate sits off center. Nobody down here has hands.
fn wobble(plate: Int) -> F64 {
  (1.6 * (F64(plate) * 2.4).sin() + 1.8 * (F64(plate) * 0.45).sin()).round_to(1)
}
