import ./advice { Advice }
import ./carcass { Carcass }
import ./commentary { Commentary }
import ./game
import ./picker { Picker }
import ./queue { Queue }
import ./race { Race }
import ./sliders { Sliders }
import ./timeline { Timeline }
import ./trophies
import ./verdict { Verdict }

view Page() {
  <main class="dark">
    <div class="menu light">
      <header>
        <h1>"Last Diner " <span>"at the Whale"</span></h1>
        <p>"One whale, four teams, fifty years. Whoever eats the most wins."</p>
      </header>
      <section>
        <div class="heading">
          <h2>"1 · Back a team"</h2>
          <span class="tally">"Won with {trophies.won.size} of 4"</span>
        </div>
        <Picker/>
      </section>
      <section class="rig">
        <h2>"2 · Rig the whale"</h2>
        <Sliders/>
        <Advice key={game.backed} team={game.backed}/>
      </section>
      <p class="disclaimer">
        <b>"The numbers are a toy model."</b>
        " These diners are real, but their appetites are made up."
      </p>
    </div>
    <div class="stage">
      <Carcass now={game.now}/>
      <Verdict now={game.now} backed={game.backed}/>
      <Queue now={game.now} backed={game.backed}/>
      <Race now={game.now} previous={game.previous_dinner} backed={game.backed}/>
      <Commentary script={game.script} now={game.now}/>
      <Timeline dinner={game.dinner} now={game.now}/>
    </div>
  </main>
}
