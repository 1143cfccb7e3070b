// The teams that the player has won with, which the browser remembers.
import json { Json }
import storage
import ./game
import ./teams { Team }

// Teams are saved by name.
data Cabinet { winners: List<Text> = [] }
Cabinet is Json

live cabinet = storage.slot("trophies", Cabinet {})
pub live won = Team.all.filter(team => @cabinet.value.winners.has(team.name))

live is_winning = game.now.is_full_time() and game.now.ledger.winner() == game.backed

task award {
  run while @is_winning
  restart on game.backed

  name = game.backed.name
  @cabinet.change(it => if not it.winners.has(name) { it.winners.push(name) })
}
