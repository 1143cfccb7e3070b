// The page, which lays out the other views and hands each of them the state that it shows.
import ./advice { Advice }
import ./bests
import ./bill { Bill, Tries }
import ./board { Order, SpecialsSign }
import ./carcass { Carcass }
import ./commentary { Commentary }
import ./game
import ./picker { Picker }
import ./playback  // Nothing calls it, but its task has to start with the page.
import ./queue { Queue }
import ./race { Race }
import ./sliders { Sliders }
import ./timeline { Timeline }
import ./trophies
import ./verdict { Verdict }

view Page() {
  live special = game.round?.special

  <main class="dark" class.special={game.round is not none}>
    <div class="menu light">
      <header>
        <h1>"Last Diner " <span>"at the Whale"</span></h1>
        <p>"One whale, four teams, fifty years. Whoever eats the most wins."</p>
        <SpecialsSign/>
      </header>
      <section>
        if @special is some(special) { <Order special={special}/> }
        <div class="heading">
          <h2>
            if game.round is none { "1 · Back a team" } else { "1 · Team locked" }
          </h2>
          <span class="tally">"Won with {trophies.won.size} of 4"</span>
        </div>
        <Picker is_locked={game.round is not none}/>
      </section>
      <section class="rig">
        <h2>"2 · Rig the whale"</h2>
        <Sliders/>
        if game.round is some(round) { <Bill round={round}/> }
        <Advice key={(game.backed, @special)} team={game.backed} special={@special}/>
      </section>
      if game.round is some(round) { <section class="tries"><Tries round={round}/></section> }
      <p class="disclaimer">
        <b>"The numbers are a toy model."</b>
        " These diners are real, but their appetites are made up."
      </p>
    </div>
    <div class="stage">
      <Carcass now={game.now}/>
      <Verdict now={game.now} backed={game.backed} round={game.round} is_new_best={bests.is_new}/>
      <Queue now={game.now} backed={game.backed}/>
      <Race now={game.now} outline={game.outline_dinner} backed={game.backed}/>
      <Commentary script={game.script} now={game.now}/>
      <Timeline
        dinner={game.dinner}
        script={game.script}
        now={game.now}
        shows_future={game.shows_future}
      />
    </div>
  </main>
}
