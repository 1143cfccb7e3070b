// The queue outside the diner.
import ./clock
import ./creatures { Creature }
import ./meal { Instant }
import ./teams { Team }
import ./turns { Mood }

// Where a team's supporters stand behind its captain.
const huddle: List<(Int, Int)> = [(38, -40), (-36, -58), (2, -66), (36, -68), (-44, 0)]

pub view Queue(now: Instant, backed: Team) {
  live order = turns.queue(now)

  <section class="queue panel" aria-label="The queue">
    <header class="caption">
      <h2>"The queue"</h2>
      <span class="when">{clock.describe(now.tick)}</span>
    </header>
    <div class="street">
      <Door is_open={now.ledger.remaining() > 0}/>

      // The teams keep their order in the markup, so that they can slide to their places.
      <ul class="line">
        for team in Team.all {
          place = @order.find(team) else panic("every team is in the queue")
          <li
            class="party team-{team.name}"
            class.backed={team == backed}
            style.left="{place * 25}%"
          >
            <Party team={team} mood={turns.mood(now, team)} crowd={now.crowd(team)}/>
            <b class="name">{ticket(now, team, place)}</b>
            <small class="doing"><Doing now={now} team={team}/></small>
          </li>
        }
      </ul>
    </div>
  </section>
}

// A team that has finished has no number, which could be mistaken for its place in the race.
fn ticket(now: Instant, team: Team, place: Int) -> Text {
  if turns.mood(now, team) == :finished { team.nickname } else { "{place + 1}. {team.nickname}" }
}

view Doing(now: Instant, team: Team) {
  live speed = "{turns.kilograms_a_year(now, team).with_commas()} kg a year"

  match turns.mood(now, team) {
    :waiting => "Waiting"
    :eating => "{@speed}"
    :gasping if now.ledger.score(team) == 0 => "Gasping"
    :gasping => {
      "Gasping, "
      <br/>
      "{@speed}"
    }
    :finished => "Finished"
  }
}

view Door(is_open: Bool) {
  <svg
    class="door"
    viewBox="0 0 90 120"
    role="img"
    aria-label={if is_open { "The diner is open" } else { "The diner is closed" }}
  >
    <path d="M5 120V44a40 40 0 0 1 80 0v76Z" fill="var(--indigo)"/>
    <path
      d="M24 120V88a21 21 0 0 1 42 0v32Z"
      fill={if is_open { "var(--oil)" } else { "var(--ink)" }}
    />
    <text x="45" y="36">
      if is_open { "Open" } else { "Closed" }
    </text>
    for stripe in 0..6 {
      <path
        d="M{stripe * 15} 44h15v9a7.5 7.5 0 0 1-15 0Z"
        fill={if stripe % 2 == 0 { "var(--pink)" } else { "var(--cream)" }}
      />
    }
  </svg>
}

view Party(team: Team, mood: Mood, crowd: F64) {
  live supporters = (crowd * 6.0).round().to_int_clamped(0, huddle.size)

  <svg
    class="mood-{mood.name}"
    viewBox="-60 -96 120 96"
    preserveAspectRatio="xMidYMax"
    aria-hidden="true"
  >
    for i, (x, y) in huddle[..@supporters] key i {
      <g class="supporter" transform="translate({x} {y}) scale(0.45)">
        <g class="jostle" style.animation-delay="{-170 * (i + 1)}ms"><Creature team={team}/></g>
      </g>
    }
    <g class="jostle">
      <g transform="scale(1.15)"><Creature team={team} is_asleep={mood == :finished}/></g>
    </g>
    if mood == :finished { <text class="aside" x="30" y="-68">"z z Z"</text> }
    if mood == :gasping { <text class="aside" x="30" y="-62">"Air!"</text> }
  </svg>
}
