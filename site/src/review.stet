// A scored stroke, in words and figures.
import widgets/tabs
import ./paint/colors
import ./rules/outcome { Outcome }
import ./rules/remarks
import ./rules/score { Fault, full_marks }

const lenses: List<Fault?> = [none, Fault.center, Fault.radius, Fault.oval, Fault.shake]

// The children are the buttons that lead on from it.
pub view Review(
  tabs_id: HtmlName,
  outcome: Outcome,
  lens: Fault?,
  on.look: Fault?,
  children: view(),
  ...section,
) {
  live score = outcome.errors.score()

  <section class="review" ...>
    <Verdict score={@score} title={remarks.on_score(@score)}>
      "A ring of {outcome.ring.mushrooms.size} {outcome.ring.species.title}"
    </Verdict>
    <tabs.Tabs
      id={tabs_id}
      class="faults"
      aria-label="Errors by kind"
      is_vertical={true}
      items={lenses}
      selected={lens}
      on.select={on.look(value)}
    >
      view label(choice) {
        if choice is some(fault) {
          <OneFault outcome={outcome} fault={fault}/>
        } else {
          <AllFaults outcome={outcome}/>
        }
      }
    </tabs.Tabs>
    if outcome.errors.are_costs_shared() {
      <p class="aside sharing">"A ring can’t lose more than {full_marks} points."</p>
    }
    <tabs.Panel id={tabs_id} class="caption">{caption(lens)}</tabs.Panel>
    children()
  </section>
}

pub view Verdict(score: Int, title: Str, children: view()) {
  <div class="verdict" role="status">
    <strong>"{score}"</strong>
    <div><h2>{title}</h2><p>children()</p></div>
  </div>
}

view AllFaults(outcome: Outcome) {
  live eye = outcome.errors.cost_of(:center) + outcome.errors.cost_of(:radius)
  live hand = outcome.errors.cost_of(:oval) + outcome.errors.cost_of(:shake)

  <i class="swatch all"></i>
  <Finding
    title="All errors"
    detail="Your eye lost {@eye}, and your hand {@hand}"
    cost={@eye + @hand}
  />
}

view OneFault(outcome: Outcome, fault: Fault) {
  <i class="swatch" style.color={colors.of_fault(fault)}></i>
  <Finding
    title={fault.title}
    detail={remarks.on_fault(outcome, fault)}
    cost={outcome.errors.cost_of(fault)}
  />
}

view Finding(title: Str, detail: Str, cost: Int) {
  <div class="finding"><div>{title}</div><small>{detail}</small></div>
  <div class="cost">{remarks.on_cost(cost)}</div>
}

table caption(lens: Fault?) -> Str {
  none          => "Gold is the true ring, and white is your stroke. Each color between them is one kind of error. Choose one to see it alone."
  some(:center) => "An error of the eye. This is the true ring, slid over to where you put the center."
  some(:radius) => "An error of the eye. About your own center, the dashed circle is the size you needed."
  some(:oval)   => "An error of the hand. This is your stroke smoothed out, over a dashed circle of the same size."
  some(:shake)  => "An error of the hand. This is all that’s left: your stroke wandering about its own dashed oval."
}
