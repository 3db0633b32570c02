// A finished game's verdict, advice and table, both at its ending and in the journal.
import ./ledger { Ledger }
import ./review { Verdict }
import ./rules/game { best_total }
import ./rules/habits
import ./rules/meadow { Round }
import ./rules/outcome { Outcome }

// `year` draws the first cell of each row. The children are the buttons that lead on.
pub view Summary(
  total: Int,
  outcomes: [Outcome],
  note: Str,
  has_focus: Bool = true,
  warning: view() = view() {},
  year: view(Round) = view(round) { "{round + 1}" },
  children: view(),
) {
  <section class="ending">
    <div tabindex="-1" autofocus={has_focus}>
      <Verdict score={total} title={habits.rank(total)}>"Out of {best_total}. {note}"</Verdict>
    </div>
    warning()
    <p class="omen">{habits.advice(outcomes)}</p>
    <Ledger outcomes={outcomes} year={year}/>
    children()
  </section>
}
