// What's said beside the meadow, in each phase of the game.
import browser
import icons { Icon }
import ./basket { Basket }
import ./brief { Brief }
import ./ending { Ending }
import ./play
import ./review { Review }
import ./rules/meadow { round_count }
import ./years { Years }

pub view Panel() {
  <div class="panel">
    <Years
      scores={play.game.attempts.map(attempt => attempt.errors.score())}
      current={if play.game.phase == :over { none } else { play.game.round }}
    />
    if play.sight.under_review() is some(outcome) {
      <Review
        tabs_id="faults"
        outcome={outcome}
        lens={play.lens}
        on.look={play.look_at(value)}
        on.mount={advance_on_enter(element)}
      >
        <button class="primary onward" autofocus on.click={play.advance()}>
          if play.game.round == round_count - 1 { "See your meadow" } else { "Let a year pass" }
          <Icon name={icons.arrow_right}/>
        </button>
      </Review>
    } else if play.game.phase == :drawing {
      <Basket/>
      <Brief/>
    } else {
      <Ending/>
    }
  </div>
}

// The tabs keep Enter to themselves, so this hears it on its way down to them.
fn advance_on_enter(review: HTMLElement) {
  review.on_keydown(
    event => if event.key == "Enter" {
      event.prevent_default()
      play.advance()
    },
    capture: true,
  )
}
