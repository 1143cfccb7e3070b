// The result, which hangs over the seabed at full time.
import ./ledger { Ledger, percent }
import ./meal { Instant }
import ./medals { Medallion }
import ./rounds { Round }
import ./teams { Team }

pub view Verdict(now: Instant, backed: Team, round: Round?, is_new_best: Bool) {
  // The status is always there, so that a screen reader announces it when it's filled.
  <div class="verdict" role="status">
    if now.is_full_time() {
      has_won = now.ledger.winner() == backed
      if has_won { <Bunting/> }
      <div class="banner team-{backed.name}" class.won={has_won}>
        <p class="headline">{headline(now.ledger, backed)}</p>
        <p class="detail">{detail(now.ledger, backed, can_rig: round?.tries_left() != 0)}</p>
      </div>
      if round is some(played) { <Receipt round={played} is_new_best={is_new_best}/> }
    }
  </div>
}

fn headline(final: Ledger, backed: Team) -> Text {
  match final.winner() {
    some(winner) if winner == backed => "Your {winner.label.lower_ascii()} win!"
    some(winner) => "{winner.label} win"
    none => "Dead heat: {final.leaders().map(team => team.nickname.lower_ascii()).join(" and ")}"
  }
}

fn detail(final: Ledger, backed: Team, can_rig: Bool) -> Text {
  score = final.score(backed)
  best_rival = final.best_rival(backed)
  ate = "Your {backed.nickname.lower_ascii()} ate {percent(score)}"
  if final.winner() == backed { return "{ate}, and no rival got past {percent(best_rival)}." }
  if not can_rig {
    return "{ate}, with {percent(best_rival)} to beat. No tries are left."
  }

  if score == best_rival { return "{ate}. A nudge of a slider could settle it." }
  "{ate}, with {percent(best_rival)} to beat. Try a little sabotage."
}

view Receipt(round: Round, is_new_best: Bool) {
  <p class="receipt">
    "Bill {round.bill()} · "
    if round.medal() is some(medal) {
      <Medallion medal={medal}/>
      if is_new_best { " · New best!" }
    } else {
      "No medal"
    }
  </p>
}

view Bunting() {
  <div class="bunting">
    for flag in 0..20 { <i class="team-{Team.all[flag % 4].name}"></i> }
  </div>
}
