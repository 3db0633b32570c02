// A bar for each game, made of its four costs. It's laid out by CSS, so its words keep their size.
import locale
import ./paint/colors
import ./rules/entry { Entry }
import ./rules/game { best_total }
import ./rules/score { Fault }

const divisions = 4

// Points from one line of the scale to the next. A game can't lose more than 700.
table step_for(most_lost: Int) -> Int {
  0..=20    => 5
  21..=40   => 10
  41..=80   => 20
  81..=120  => 30
  121..=200 => 50
  201..=300 => 75
  301..=400 => 100
  401..=600 => 150
  else      => 175
}

test "every bar is within the scale" {
  expect every lost in 0..=best_total { lost <= divisions * step_for(lost) }
}

// The games run newest first.
pub view Chart(games: [Entry]) {
  live step = step_for(games.map(game => best_total - game.total()).max() else 0)

  <figure class="chart">
    <ul class="legend">
      for fault in Fault.all { <li><Kind fault={fault}/></li> }
    </ul>
    <small class="up">"Points lost"</small>
    <div class="scale" aria-hidden="true">
      for line in reverse 0..=divisions { <small>"{line * @step}"</small> }
    </div>
    <ol class="bars">
      for i, game in games.reversed() {
        <li>
          <Bar game={game} top={divisions * @step}/>
          if games.size <= 10 or i == 0 or (i + 1) % 5 == 0 {
            <small aria-hidden="true">"{i + 1}"</small>
          }
        </li>
      }
    </ol>
    <small class="along">"First plays, oldest to newest"</small>
  </figure>
}

view Bar(game: Entry, top: Int) {
  live costs = Fault.all.map(fault => "{fault.name} {game.cost_of(fault)}").join(", ")
  live label = "Meadow {game.number}, {locale.date(game.date)}: {@costs}"

  <div class="bar" role="img" aria-label={@label} title={@label}>
    for fault in Fault.all {
      <i
        style.height="{100.0 * F64(game.cost_of(fault)) / F64(top)}%"
        style.background-color={colors.of_fault(fault)}
      ></i>
    }
  </div>
}

pub view Kind(fault: Fault) {
  <span class="kind"><i class="swatch" style.color={colors.of_fault(fault)}></i>{fault.title}</span>
}
