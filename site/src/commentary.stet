// The commentary box, which shows the latest step's news, and the news before that.
import ./clock
import ./highlights { Highlight }
import ./meal { Instant }
import ./news { Bulletin }
import ./patter

pub view Commentary(script: [Highlight], now: Instant) {
  live latest = news.latest(script, now.tick) else panic("the touchdown is always told")

  <section id="commentary" class="commentary panel" aria-label="Commentary">
    <header>
      <Anglerfish/>
      <div>
        <h2>"Angela Lure, live"</h2>
        <p>"Impartial, apart from hagfish"</p>
      </div>
    </header>
    <p class="remark"><Remark told={@latest}/></p>
    if news.latest(script, Int(@latest.tick) - 1) is some(earlier) {
      <p class="earlier"><Remark told={earlier}/></p>
    }
  </section>
}

// A remark can stay up for years, so it says when it was made.
view Remark(told: Bulletin) {
  <span>
    <b>"{clock.describe(told.tick)}: "</b>
    {patter.line(told.headline)}
    if not told.others.is_empty() {
      " "
      <small>{told.others.map(patter.clipped).join(" ")}</small>
    }
  </span>
}

view Anglerfish() {
  <svg viewBox="-42 -38 84 64" aria-hidden="true">
    <path d="M-16 0l-24-15v30Z M-16-12l-2-16 16 8Z" fill="var(--indigo)"/>
    <path d="M2-20a15 15 0 0 1 29-2" fill="none" stroke="var(--sky)" stroke-width="2"/>
    <circle cx="31" cy="-18" r="10" fill="var(--oil)" opacity="0.3"/>
    <circle cx="31" cy="-18" r="5" fill="var(--oil)"/>
    <path d="M6 1l5 6 2-8 6 5 2-9Z M9 10l5-4 2 7 6-5 1 8Z" fill="white"/>
    <path d="M-22 8A22 22 0 0 1 22-4Z" fill="var(--blue)"/>
    <path d="M-21 0A22 17 19 0 0 24 15Z" fill="var(--blue)"/>
    <circle cx="6" cy="-9" r="5" fill="white"/>
    <circle cx="7.5" cy="-9" r="2.5" fill="var(--ink)"/>

    // She wears a scarf in her team's color.
    <path d="M-16-13q-7 14 1 29l-11 7" fill="none" stroke="var(--hagfish)" stroke-width="7"/>
  </svg>
}
