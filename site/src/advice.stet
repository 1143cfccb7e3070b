// The coach's hint, which stays folded away so that it spoils nothing.
import ./coach
import ./game
import ./specials { Special }
import ./teams { Team }

pub view Advice(team: Team, special: Special?) {
  <details>
    <summary>"Stuck? Ask the coach"</summary>
    <p>
      if special is some(chosen) {
        "“{coach.special_hint(chosen)}”"
      } else {
        "“{coach.hint(team)}” "
        <button class="link" on.click={game.apply(:rig(coach.winning_whale(team)))}>
          "Rig it for me"
        </button>
      }
    </p>
  </details>
}
