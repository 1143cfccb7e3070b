// The diners. Each stands on the origin, faces left, and is about 70 units wide.
import ./teams { Team }

// One diner, as part of a larger drawing.
pub view Creature(team: Team, is_asleep: Bool = false) {
  <g class="creature team-{team.name}">
    match team {
      :hagfish => <Hagfish is_asleep={is_asleep}/>
      :bristles => <BristleWorm is_asleep={is_asleep}/>
      :borers => <Borer is_asleep={is_asleep}/>
      :mats => <Mat is_asleep={is_asleep}/>
    }
  </g>
}

// One diner, as a picture of its own.
pub view Mascot(team: Team) {
  <svg class="mascot" viewBox="-40 -56 80 56" aria-hidden="true"><Creature team={team}/></svg>
}

view Hagfish(is_asleep: Bool) {
  <path
    class="line"
    stroke-width="11"
    d="M-19-32v17a9.5 9.5 0 0 0 19 0v-3a9 9 0 0 1 18 0v3a9 9 0 0 0 9 9"
  />
  <path d="M22-6l16-12v18z M-28-38l-11-6 9 11z M-29-34l-11 1 11 4z M-28-30l-8 8 11-4z"/>
  <path class="pale" d="M-29-25h20l-10 16z"/>
  <circle cx="-20" cy="-34" r="11"/>
  <Eye x={-21} y={-36} is_asleep={is_asleep}/>
}

view BristleWorm(is_asleep: Bool) {
  for x in [27, 15, 3, -9] {
    <g transform="translate({x} -6)">
      <path class="pale" d="M-6-9l1-15 5 14z M-1-10l8-12-2 14z M-6-1h4l-4 7z M1-1h4v7z"/>
      <path class="segment" d="M-11 0a11 12 0 0 1 22 0z"/>
    </g>
  }
  <path d="M-30-23l-6-18 11 16z M-23-25l5-18v20z"/>
  <circle class="segment" cx="-24" cy="-15" r="12"/>
  <path class="dark" d="M-33-11a4 4 0 0 0 8 0z"/>
  <Eye x={-25} y={-18} is_asleep={is_asleep}/>
}

view Borer(is_asleep: Bool) {
  for angle in [-72, -36, 0, 36, 72] {
    <path d="M0-6l-6-19h12z" transform="translate(0 -30) rotate({angle})"/>
  }
  <path class="stalk" d="M-3-22h6l2 20h-10z M-10 0a10 9 0 0 1 20 0z"/>
  <circle cy="-29" r="11.5"/>
  <path class="dark" d="M-4-24a3 3 0 0 0 6 0z"/>
  <Eye x={-5} y={-31} is_asleep={is_asleep}/>
  <Eye x={4} y={-31} is_asleep={is_asleep}/>
}

view Mat(is_asleep: Bool) {
  <path class="segment" d="M6 0a15 15 0 0 1 30 0z M-37 0a10 10 0 0 1 20 0z"/>
  <path class="line" stroke-width="2.5" d="M-15-20l-4-11 M-4-24v-13 M7-20l5-10"/>
  for (x, y) in [(-19, -32), (-4, -38), (12, -31)] key x {
    <circle class="pale" cx={x} cy={y} r="3"/>
  }
  <path class="segment" d="M-28 0a24 26 0 0 1 48 0z"/>
  <path class="dark" d="M-11-7a4 4 0 0 0 8 0z"/>
  <Eye x={-13} y={-14} is_asleep={is_asleep}/>
  <Eye x={-1} y={-14} is_asleep={is_asleep}/>
}

view Eye(x: Int, y: Int, is_asleep: Bool) {
  if is_asleep {
    <path class="lid" d="M{x - 3} {y}a3 3 0 0 0 6 0"/>
  } else {
    <circle cx={x} cy={y} r="4.5" fill="white"/>
    <circle class="dark" cx={x - 1} cy={y} r="2.3"/>
  }
}
