// The colors that mean something, which the canvas and the panel have to agree on. They're in hex,
// so two more digits give one an opacity.
import ../rules/score { Fault }

pub const true_ring = "#ffd25e"
pub const stroke = "#fffdf4"

pub table of_fault(fault: Fault) -> Literal {
  :center => "#5cb8ff"
  :radius => "#ff8a4c"
  :oval   => "#e585ff"
  :shake  => "#8ff5a8"
}
