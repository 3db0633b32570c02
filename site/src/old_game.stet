// A game from the journal: its ending, or one year's review.
import icons { Icon }
import locale
import ./layers { Layers }
import ./review { Review }
import ./rules/entry { Entry }
import ./rules/meadow { Round }
import ./rules/score { Fault }
import ./rules/sowing { sow }
import ./summary { Summary }
import ./years { YearScore, Years }

// The children are more buttons for its heading.
pub view OldGame(entry: Entry, round: Round?, on.choose: Round, on.back, children: view()) {
  var lens: Fault? = none

  // The table gives the focus back to the year that was last looked at.
  var last_round: Round? = none

  live land = sow(entry.number)
  live sight = entry.sight(@land, round)

  fn choose(chosen: Round) {
    @lens = none
    @last_round = chosen
    on.choose(chosen)
  }

  task keep_meadow_in_view {
    restart on round

    if round is not none or @last_round is none { Window.scroll("journal", 0, 0) }
  }

  <div class="game">
    <header class="masthead">
      <hgroup>
        <h1>
          "Meadow {entry.number}" if round is some(shown) { ", year {shown + 1}" }
        </h1>
        <p>"{if entry.is_replay { "Replayed" } else { "Played" }} {locale.date(entry.date)}"</p>
      </hgroup>
      <button class="ghost icon" aria-label="Back" on.click={on.back()}>
        <Icon name={icons.arrow_left}/>
      </button>
      children()
    </header>
    <Layers id="old-meadow" sight={@sight} lens={if round is none { none } else { @lens }}/>
    <div class="panel">
      <Years scores={entry.rounds.map(saved => saved.errors.score())} current={round}>
        view scored(shown, score) {
          <button
            class="plain"
            aria-label="Year {shown + 1}, {score} points"
            on.click={choose(shown)}
          >
            <YearScore score={score}/>
          </button>
        }
      </Years>
      if @sight.under_review() is some(outcome) {
        <Review tabs_id="old-faults" outcome={outcome} lens={@lens} on.look={@lens = value}>
          <div class="steps">
            <Step label="Previous year" to={Round.of(@sight.round - 1)} on.choose={choose(value)}>
              <Icon name={icons.chevron_left}/>
            </Step>
            <button class="primary onward" autofocus on.click={on.back()}>
              "Back to the table"
            </button>
            <Step label="Next year" to={Round.of(@sight.round + 1)} on.choose={choose(value)}>
              <Icon name={icons.chevron_right}/>
            </Step>
          </div>
        </Review>
      } else {
        <Summary
          total={entry.total()}
          outcomes={@sight.outcomes}
          note="Choose a year."
          has_focus={@last_round is none}
        >
          view year(shown) {
            <button
              class="link row-link"
              aria-label="Year {shown + 1}"
              autofocus={@last_round == shown}
              on.click={choose(shown)}
            >
              "{shown + 1}"
              <Icon name={icons.chevron_right}/>
            </button>
          }
          <button class="primary onward" on.click={on.back()}>"Back to the list"</button>
        </Summary>
      }
    </div>
  </div>
}

// With nowhere to go, it's only marked as disabled, so that it keeps the focus.
view Step(label: Str, to: Round?, on.choose: Round, children: view()) {
  <button
    class="onward"
    aria-label={label}
    aria-disabled={to is none}
    on.click={if to is some(round) { on.choose(round) }}
  >
    children()
  </button>
}
