// The menu of specials, and the ways into and out of a round.
import icons { Icon }
import widgets/dialog
import ./bests
import ./creatures { Mascot }
import ./game
import ./medals { Medallion }
import ./specials { Special }

pub view SpecialsSign() {
  var is_open = false

  <button id="specials" class="sign" aria-haspopup="dialog" on.click={@is_open = true}>
    "Today's specials"
  </button>
  if @is_open { <Board on.close={@is_open = false}/> }
}

view Board(on.close) {
  fn choose(special: Special) {
    game.start_round(special)
    on.close()
  }

  <dialog.Dialog class="board" aria-labelledby="board-title" on.close={on.close()}>
    <div class="top">
      <h2 id="board-title">"Today's specials"</h2>
      <button class="close icon" aria-label="Close" on.click={on.close()}>
        <Icon name={icons.x}/>
      </button>
    </div>
    <p class="rules">
      "You have five tries to rig the house whale so that your team wins. Every change goes on your bill, and the lightest touch is best. "
      "Par is the smallest bill that wins. A win up to 3 over par is gold, up to 15 over is silver, and any other is bronze."
    </p>
    <ul class="dishes">
      for special in Special.all {
        <li><Dish special={special} on.choose={choose(special)}/></li>
      }
    </ul>
  </dialog.Dialog>
}

view Dish(special: Special, on.choose) {
  <button
    class="dish plain team-{special.team.name}"
    aria-label={special.label}
    aria-describedby="about-{special.name}"
    on.click={on.choose()}
  >
    <span class="portrait"><Mascot team={special.team}/></span>
    <b class="title">{special.label}</b>
    <span id="about-{special.name}" class="about">
      <span class="terms">"{special.team.label} · "<b>"Par {special.par}"</b></span>
      <span class="lock"><Icon name={icons.lock}/>"{special.locked.label} is locked"</span>
      <span class="best">
        if bests.bill(special) is some(bill) {
          <Medallion medal={special.medal(bill)}/>
          " · Your best bill is {bill}"
        } else {
          <i>"Not won yet"</i>
        }
      </span>
    </span>
  </button>
}

// The special that's being played.
pub view Order(special: Special) {
  fn leave() {
    Window.focus("specials")
    game.leave_round()
  }

  <div class="order">
    <h2>{special.label}</h2>
    <button class="link" on.click={leave()}>"Back to free play"</button>
  </div>
}
