// The choice of a team to back.
import icons { Icon }
import ./creatures { Mascot }
import ./game
import ./teams { Team }
import ./trophies

pub view Picker() {
  <div class="picker" role="radiogroup" aria-label="Your team">
    for team in Team.all {
      <label class="choice team-{team.name}" class.chosen={team == game.backed}>
        <input
          type="radio"
          name="team"
          aria-label={team.label}
          checked={team == game.backed}
          on.change={game.back(team)}
        />
        <span class="portrait"><Mascot team={team}/></span>
        <b>{team.label}</b>
        <small>"eat {team.food.label.lower_ascii()}"</small>
        if trophies.won.has(team) {
          <span class="trophy" role="img" aria-label="Trophy"><Icon name={icons.trophy}/></span>
        }
      </label>
    }
  </div>
}
