// What's said beside the meadow, in each phase of the game.
import ./ending { Ending }
import ./play
import ./review { Review }
import ./rules/meadow { round_count }

pub view Panel() {
  <div class="panel">
    <Years/>
    if play.game.under_review() is some(attempt) {
      <Review attempt={attempt}/>
    } else if play.game.phase == :drawing {
      <Brief/>
    } else {
      <Ending/>
    }
  </div>
}

view Years() {
  <ol class="years" aria-label="Each year’s score">
    for round in 0..round_count {
      is_current = round == play.game.round and play.game.phase != :over
      <li aria-current={if is_current { "step" } else { "false" }}>
        if play.game.attempts.get(round) is some(attempt) {
          score = attempt.errors.score()
          <b style.--share="{score}%">"{score}"</b>
        } else {
          "{round + 1}"
        }
      </li>
    }
  </ol>
}

table omen(round: Int) -> Str {
  0    => "A fairy ring is a circle of mushrooms that widens each year. Rocks and paths have left these in pieces."
  1    => "Your ring has gone to flower. The others have crept outward, and lost a little more."
  2    => "Less than half of each ring is left. Find its center before you start."
  3    => "Walkers have worn a second path. A ring is all of one kind, but so are some strays."
  4    => "A short arc is flatter than it seems. Trust the two mushrooms at its ends."
  5    => "A quarter of a ring at most, and strays all about it."
  else => "The last year. A handful of mushrooms remember each circle, and they’re enough."
}

view Brief() {
  <section class="brief">
    <h2>"Year {play.game.round + 1} of {round_count}"</h2>
    <p class="omen">{omen(play.game.round)}</p>
    <p class="task">"Pick any arc, and draw its whole circle in one stroke."</p>
  </section>
}
