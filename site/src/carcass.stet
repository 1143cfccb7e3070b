// The carcass on the seabed, and the crowd that's eating it.
import ./clock
import ./creatures { Creature }
import ./flesh { Flesh }
import ./ledger { percent }
import ./meal { Instant }
import ./scatter { between, spread, spread_across }
import ./skeleton { Skeleton }
import ./teams { Food, Team }
import ./turns

pub view Carcass(now: Instant) {
  // The smallest whale is drawn a little large, so that its diners can still be seen.
  live scale = 0.45 + 0.13 * F64(now.whale.tonnes).cbrt()

  <section
    id="carcass"
    class="carcass panel"
    aria-label="The carcass"
    style.--oxygen="{now.whale.oxygen}%"
  >
    <div class="scene">
      <svg viewBox="-300 -250 600 320" preserveAspectRatio="xMidYMax" aria-hidden="true">
        <Sea oxygen={now.whale.oxygen} drifted={now.ledger.drifted}/>
        <Submarine/>
        <g class="whale" transform="scale({@scale.round_to(2)}) translate(-252 -160)">
          <g class="landing">
            <Skeleton share={share_left(now, :bone)} oiliness={oiliness(now)}/>
            <Flesh share={share_left(now, :flesh)} oiliness={F64(now.whale.oiliness) / 100.0}/>
          </g>
          <Scraps bites={now.ledger.left(:scraps)}/>
          for team in Team.all.reversed() {
            <Crowd team={team} count={headcount(now, team)} flesh_left={share_left(now, :flesh)}/>
          }
        </g>
        if now.ledger.remaining() == 0 { <SoldOut/> }
      </svg>
    </div>
    <header class="caption">
      <h2>"The carcass"</h2>
      <span class="when">{clock.describe(now.tick)}</span>
    </header>
    <ul class="larder">
      for food in Food.all {
        <li class="food-{food.name}">"{food.label} "<b>{percent(now.ledger.left(food))}</b></li>
      }
    </ul>
  </section>
}

fn share_left(now: Instant, food: Food) -> F64 {
  F64(now.ledger.left(food)) / F64(now.whale.untouched().left(food))
}

// How much of the skeleton that still stands is oil.
fn oiliness(now: Instant) -> F64 {
  oil = now.ledger.left(:oil)
  (F64(oil) / F64(max(1, oil + now.ledger.left(:bone)))).round_to(2)
}

// The water has a bubble for every 4% of oxygen, and a speck for every 5 bites that have drifted.
view Sea(oxygen: Int, drifted: Int) {
  <path
    class="hills"
    d="M-900 0l150-110 130 80 160-130 130 110 90-80 130 130H60l110-90 50 40 110-120 170 150 140-100 200 120Z"
  />
  for i in 0..oxygen / 4 {
    (x, y) = (between(-380.0, 380.0, spread(i)), between(-330.0, -40.0, spread_across(i)))
    <circle class="bubble" cx={x} cy={y} r={2 + i % 4} style.animation-delay="{-i * 700}ms"/>
  }
  for i in 0..drifted / 5 {
    // The current carries each speck further off as more follow it.
    distance = (F64(drifted - i * 5) / 350.0).sqrt()
    x = between(-220.0, 60.0, spread(i)) + between(80.0, 240.0, spread_across(i)) * distance
    y = -60.0 - between(280.0, 140.0, spread_across(i)) * distance
    <path class="speck" d="M0-4l4 7h-8Z" transform="translate({x} {y}) rotate({i * 47})"/>
  }
  <rect class="mud" x="-2000" y="-14" width="4000" height="200"/>
}

// The camera crew, whose lamp is the only reason that there's anything to see.
view Submarine() {
  <g transform="translate(-258 -182)">
    <linearGradient id="beam" x2="1" y2="0.7">
      <stop stop-color="#cfeeff" stop-opacity="0.3"/>
      <stop offset="0.7" stop-color="#cfeeff" stop-opacity="0"/>
    </linearGradient>
    <path d="M20 4L560 60V275H130Z" fill="url(#beam)"/>
    <g class="submarine">
      <path d="M-18 0l-16-11v22Z M-7-11v-9h12v9Z" fill="var(--oil)"/>
      <path d="M-10-13h20a13 13 0 0 1 0 26h-20a13 13 0 0 1 0-26Z" fill="var(--cream)"/>
      <circle cx="10" r="6" fill="var(--blue)"/>
      <circle cx="-7" r="3.5" fill="var(--blue)"/>
    </g>
  </g>
}

view SoldOut() {
  <g class="sold-out" transform="translate(0 16) rotate(-5)">
    <path d="M-3 0v-40h-62v-42h130v42h-62v40Z"/>
    <text y="-53">"Sold out"</text>
  </g>
}

// There's a crumb in the mud for every 3 bites of scraps.
view Scraps(bites: Int) {
  for i in 0..bites.ceil_div(3) {
    (x, y) = (between(-5.0, 480.0, spread(i)), between(166.0, 212.0, spread_across(i)))
    <path
      class="crumb crumb-{i % 3}"
      d="M0-6l6 9h-12Z"
      transform="translate({x} {y}) rotate({i * 53})"
    />
  }
}

// Where a team sits, how large it's drawn, and how many diners make a full crowd.
type Seating { seats: F64, size: F64, across: (F64, F64), down: (F64, F64) }

table seating(team: Team) -> Seating {
  :hagfish  => Seating { seats: 6.0, size: 0.85, across: (20.0, 400.0), down: (-5.0, 30.0) }
  :bristles => Seating { seats: 11.0, size: 0.6, across: (10.0, 490.0), down: (204.0, 214.0) }
  :borers   => Seating { seats: 20.0, size: 0.62, across: (140.0, 360.0), down: (150.0, 160.0) }
  :mats     => Seating { seats: 16.0, size: 0.7, across: (20.0, 430.0), down: (172.0, 186.0) }
}

fn headcount(now: Instant, team: Team) -> Int {
  // A team is at the carcass from its first plate in the race until the queue shows it as finished.
  claim (result > 0) == (now.ledger.score(team) > 0 and turns.mood(now, team) != :finished)

  if now.ledger.score(team) == 0 or turns.mood(now, team) == :finished { return 0 }
  max(1, (now.crowd(team) * seating(team).seats).round().to_int_clamped())
}

view Crowd(team: Team, count: Int, flesh_left: F64) {
  plan = seating(team)

  // The hagfish follow the flesh down.
  dive = if team == :hagfish { between(100.0, 0.0, flesh_left) } else { 0.0 }

  for i in 0..count {
    x = between(plan.across.0, plan.across.1, spread(i + Int(team)))
    y = dive + between(plan.down.0, plan.down.1, spread_across(i))

    // Everyone faces the middle of the table.
    facing = if x < 220.0 { -plan.size } else { plan.size }
    <g transform="translate({x} {y}) scale({facing} {plan.size})">
      <g class="diner diner-{team.name}" style.animation-delay="{-i * 370}ms">
        <Creature team={team}/>
      </g>
    </g>
  }
}
