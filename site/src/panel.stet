// What's said beside the meadow, in each phase of the game.
import ./brief { Brief }
import ./ending { Ending }
import ./play
import ./review { Review }
import ./rules/meadow { round_count }

pub view Panel() {
  <div class="panel">
    <Years/>
    if play.sight.under_review() is some(outcome) {
      <Review outcome={outcome}/>
    } else if play.game.phase == :drawing {
      <Brief/>
    } else {
      <Ending/>
    }
  </div>
}

view Years() {
  <ol class="years" aria-label="Each year’s score">
    for round in 0..round_count {
      is_current = round == play.game.round and play.game.phase != :over
      <li aria-current={if is_current { "step" } else { "false" }}>
        if play.game.attempts.get(round) is some(attempt) {
          score = attempt.errors.score()
          <b style.--share="{score}%">"{score}"</b>
        } else {
          "{round + 1}"
        }
      </li>
    }
  </ol>
}
