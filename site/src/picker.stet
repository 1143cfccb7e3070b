// The choice of a team to back.
import icons { Icon }
import ./creatures { Mascot }
import ./game
import ./teams { Team }
import ./trophies

pub view Picker(is_locked: Bool) {
  <div class="picker" class.locked={is_locked} role="radiogroup" aria-label="Your team">
    for team in Team.all {
      <label class="choice team-{team.name}" class.chosen={team == game.backed}>
        <input
          type="radio"
          name="team"
          aria-label={team.label}
          checked={team == game.backed}
          disabled={is_locked}
          on.change={game.apply(:back(team))}
        />
        <span class="portrait"><Mascot team={team}/></span>
        if is_locked {
          <b>{team.nickname}</b>
          if team == game.backed { <span class="padlock"><Icon name={icons.lock}/></span> }
        } else {
          <b>{team.label}</b>
          <small>"eat {team.food.label.lower_ascii()}"</small>
        }
        if trophies.won.has(team) {
          <span class="trophy" role="img" aria-label="Trophy"><Icon name={icons.trophy}/></span>
        }
      </label>
    }
  </div>
}
