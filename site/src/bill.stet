// A round's bill, and its list of tries.
import ./game
import ./ledger { change }
import ./medals { Medallion }
import ./rounds { Round, Try }
import ./specials { Special }
import ./whale { Whale }

pub view Bill(round: Round) {
  <p class="bill" role="status">
    <span>"Bill " <b>"{round.bill()}"</b></span>
    " "
    <span>"Par " <b>"{round.special.par}"</b></span>
    " "
    <span>"Tries left " <b>"{round.tries_left()}"</b></span>
  </p>
  <p class="small-print">
    "You pay 1 for each tonne or point away from the house whale ({describe(round.special.house)}). "
    "Par is the smallest bill that wins. Running the clock on a new whale spends a try."
  </p>
}

fn describe(whale: Whale) -> Text {
  "{whale.tonnes} tonnes, {whale.oiliness}% oil, {whale.oxygen}% oxygen"
}

pub view Tries(round: Round) {
  <div class="heading">
    <h2>"3 · Your tries"</h2>
    <button class="link" on.click={game.start_round(round.special)}>"Start again"</button>
  </div>
  <div class="pad">
    if round.tries.is_empty() {
      <p class="small-print">"None yet. The house whale and replays are free."</p>
      return
    }
    <p class="legend" aria-hidden="true">
      <span class="settings">"Size, oil, oxygen"</span>
      <span class="cost">"Bill"</span>
      <span class="lead">"Lead"</span>
    </p>
    <ol>
      for place, spent in round.tries key place {
        <li>
          <Row
            special={round.special}
            place={place}
            spent={spent}
            is_on_show={spent.whale == round.whale}
          />
        </li>
      }
    </ol>
  </div>
}

view Row(special: Special, place: Int, spent: Try, is_on_show: Bool) {
  live cost = special.bill(spent.whale)
  live lead =
    spent.final.map(final => change(final.best_rival(special.team), final.score(special.team)))

  <button
    class="try plain"
    aria-label="Try {place + 1}: {describe(spent.whale)}, bill {@cost}"
    aria-describedby="lead-{place} prize-{place}"
    aria-current={is_on_show}
    on.click={game.bring_back(place)}
  >
    <b>"{place + 1}"</b>
    <span class="settings">
      "{spent.whale.tonnes} t, {spent.whale.oiliness}%, {spent.whale.oxygen}%"
    </span>
    <span class="cost">"{@cost}"</span>
    <b id="lead-{place}" class="lead">
      if @lead is some(lead) { {lead} }
    </b>
    <span id="prize-{place}" class="prize">
      if spent.medal(special) is some(medal) { <Medallion medal={medal}/> }
    </span>
  </button>
}
