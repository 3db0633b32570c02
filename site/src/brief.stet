// What the player is told while there's a ring to draw.
import ./paint/colors
import ./play
import ./rules/meadow { round_count }
import ./rules/score { Fault, full_marks }
import ./rules/vector { Vector }

table omen(round: Int) -> Str {
  0    => "A fairy ring is a circle of mushrooms that widens each year. Rocks and paths have left these in pieces."
  1    => "Your ring has gone to flower. The others have crept outward, and lost a little more."
  2    => "Less than half of each ring is left. Find its center before you start."
  3    => "Walkers have worn a second path. Each ring is all of one kind, but a stray can be any."
  4    => "The flatter the arc, the bigger the ring. Trust the mushrooms at its two ends."
  5    => "Only about a quarter of each ring is left, with strays all around."
  else => "The last year. A handful of mushrooms remember each circle, and they’re enough."
}

table meaning(fault: Fault) -> Str {
  :center => "Wrong place"
  :radius => "Wrong size"
  :oval   => "Squashed"
  :shake  => "Unsteady"
}

pub view Brief() {
  <section class="brief">
    <h2>"Year {play.game.round + 1} of {round_count}"</h2>
    <p class="omen">{omen(play.game.round)}</p>
    <div class="task">
      <Demonstration/>
      <p>
        <strong>"Pick any arc, and draw its whole circle in one stroke."</strong>
        "Go through the caps, and at least three quarters of the way around."
      </p>
    </div>
    <p class="aside">"A ring is worth {full_marks} points, less four kinds of error."</p>
    <ul class="kinds">
      for fault in Fault.all {
        <li><FaultSign fault={fault}/><b>{fault.title}</b><small>{meaning(fault)}</small></li>
      }
    </ul>
  </section>
}

view Demonstration() {
  <svg viewBox="-50 -50 100 100" aria-hidden="true">
    <circle class="demonstration" r="36" pathLength="1" transform="rotate(160)"/>
    for degrees in 170..=290 by 30 {
      cap = Vector.polar(36.0, F64(degrees).to_radians())
      <g transform="translate({cap.x} {cap.y})">
        <rect x="-1.6" y="1" width="3.2" height="8" rx="1.6" fill="#d9d2bc"/>
        <path d="M -7 2 a 7 7 0 0 1 14 0 q -7 2 -14 0" fill="#ee5446"/>
      </g>
    }
  </svg>
}

// A circle that has just one thing wrong with it.
view FaultSign(fault: Fault) {
  <svg
    viewBox="-20 -20 40 40"
    aria-hidden="true"
    fill="none"
    stroke={colors.of_fault(fault)}
    stroke-width="1.5"
  >
    <circle r="14" stroke="#a3b8b8" stroke-width="0.7" stroke-dasharray="2 2"/>
    match fault {
      :center => <circle cx="4" cy="-3" r="14"/>
      :radius => <circle r="9.5"/>
      :oval => <ellipse rx="18" ry="10.5" transform="rotate(-25)"/>
      :shake => <polygon points={ripple}/>
    }
  </svg>
}

const ripple = List
  .filled_by(72, step => {
    angle = F64(5 * step).to_radians()
    point = Vector.polar(14.0 + 1.5 * (9.0 * angle).sin(), angle)
    "{point.x.to_fixed(1)},{point.y.to_fixed(1)}"
  })
  .join(" ")
