// A game's seven years in a row, each with its score once it has one.
import ./rules/meadow { Round, round_count }

// `scored` draws a year that has a score.
pub view Years(
  scores: [Int],
  current: Round?,
  scored: view(Round, Int) = view(_, score) { <YearScore score={score}/> },
) {
  <ol class="years" aria-label="Each year’s score">
    for round in 0..round_count {
      <li aria-current={if round == current { "step" } else { "false" }}>
        if scores.get(round) is some(score) { scored(round, score) } else { "{round + 1}" }
      </li>
    }
  </ol>
}

pub view YearScore(score: Int) { <b style.--share="{score}%">"{score}"</b> }
