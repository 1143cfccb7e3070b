// The fifty years to drag through. Its track is always one whale tall: what's eaten piles up from
// the bottom, what has drifted away hangs from the top, and what remains is between them.
import icons { Icon }
import widgets/tooltips { Tooltips }
import ./clock { Tick, full_time }
import ./game
import ./highlights { Highlight }
import ./ledger { Ledger, percent, whole_whale }
import ./meal { Instant, Meal }
import ./pennants { Pennant }
import ./rail { Rail }
import ./teams { Team }

const marks: List<Tick> = [0, 52, 104, 143, 208, 248, 288, 328, 368]

pub view Timeline(dinner: Meal, script: [Highlight], now: Instant, shows_future: Bool) {
  <section id="timeline" class="timeline panel" aria-label="Timeline">
    <PlayButton is_over={now.is_full_time()}/>
    <p class="clock">{clock.describe(now.tick)}</p>
    <Sum whole={now.ledger}/>
    <div class="track">
      <div class="bands" class.untried={not shows_future}>
        if shows_future { <Bands dinner={dinner}/> }
        <div class="future" style.left="{along(now.tick)}%">
          if not shows_future {
            <span>"Spend a try to see its future →"</span>
          } else if now.tick == 0 {
            <span>"Drag through fifty years →"</span>
          }
        </div>
      </div>
      <Rail
        class="rail"
        min="0"
        max={full_time}
        aria-label="Time since the whale landed"
        aria-valuetext={clock.describe(now.tick)}
        setting={now.tick}
        on.slide={game.scrub(value)}
      />
    </div>
    <div class="pennants">
      if shows_future {
        for pennant in pennants.find(script) { <PennantButton pennant={pennant}/> }
      }
    </div>
    <div class="marks" aria-hidden="true">
      for mark in marks {
        years = clock.weeks_at(mark) / clock.weeks_in_a_year
        <span style.left="{along(mark)}%">
          if years == 1 { "1 year" } else { "{years}" }
        </span>
      }
    </div>
    <Tooltips/>
  </section>
}

// How far along the track a tick is, as a percentage.
fn along(tick: Tick) -> F64 { F64(tick) * 100.0 / F64(full_time) }

fn press_play() {
  game.play_or_pause()
  if not game.is_playing { return }

  // The queue lies between the first two. Where they don't all fit, the later ones win.
  for id in ["commentary", "carcass", "race", "timeline"] { Window.scroll_into_view(id) }
}

view PlayButton(is_over: Bool) {
  <button class="play" on.click={press_play()}>
    if game.is_playing {
      <Icon name={icons.pause}/>
      "Pause"
    } else if is_over {
      <Icon name={icons.rotate_ccw}/>
      "Replay"
    } else {
      <Icon name={icons.play}/>
      "Play"
    }
  </button>
}

view PennantButton(pennant: Pennant) {
  <button
    class="pennant plain team-{pennant.team.name}"
    style.left="{along(pennant.tick)}%"
    aria-label={pennant.name()}
    data-tip={pennant.name()}
    data-tip-side="top"
    on.click={game.scrub(pennant.tick)}
  ></button>
}

view Sum(whole: Ledger) {
  <p class="sum">
    <span><i class="eaten"></i><b>{percent(whole.eaten())}</b>" eaten"</span>
    " + "
    <span><i class="drifted"></i><b>{percent(whole.drifted)}</b>" drifted"</span>
    " + "
    <span><i class="remains"></i><b>{percent(whole.remaining())}</b>" left"</span>
    " = "
    <b>"1 whale"</b>
  </p>
}

// Each band reaches down to the floor, and the lower ones are drawn over it.
view Bands(dinner: Meal) {
  <svg viewBox="0 0 {full_time} {whole_whale}" preserveAspectRatio="none" aria-hidden="true">
    <rect class="drifted" width={full_time} height={whole_whale}/>
    <polygon class="remains" points={band(dinner, whole => whole.eaten() + whole.remaining())}/>
    for team in Team.all.reversed() {
      <polygon class="team-{team.name}" points={band(dinner, whole => stacked(whole, team))}/>
    }
  </svg>
}

// What a team and all those below it have eaten.
fn stacked(whole: Ledger, top: Team) -> Int {
  Team.all[..Int(top) + 1].sum(team => Int(whole.score(team)))
}

fn band(dinner: Meal, height: fn(Ledger) -> Int) -> Text {
  edge = dinner.instants.map(instant => "{instant.tick},{whole_whale - height(instant.ledger)}")
  "0,{whole_whale} {edge.join(" ")} {full_time},{whole_whale}"
}
