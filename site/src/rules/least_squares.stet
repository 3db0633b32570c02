// Linear least squares, for a handful of unknowns.

// One equation: the sum of each term times its unknown should be near the target.
pub data Row { terms: List<F64>, target: F64 }

fn Row.add_times(edit self, other: Row, factor: F64) {
  for i, term in other.terms { @terms[i] += factor * term }
  @target += factor * other.target
}

// Returns none if the rows don't settle every unknown.
pub fn solve(rows: [Row], unknowns: Size) -> List<F64>? {
  var normal = List.filled(unknowns, Row { terms: List.filled(unknowns, 0.0), target: 0.0 })
  for row in rows {
    for i in 0..unknowns { normal[i].add_times(row, row.terms[i]) }
  }

  // The normal equations are symmetric and positive, so elimination needs no swapping of rows.
  for i in 0..unknowns {
    pivot = copy normal[i]
    if pivot.terms[i] < 1e-9 { return none }
    for other in 0..unknowns {
      if other != i {
        normal[other].add_times(pivot, -normal[other].terms[i] / pivot.terms[i])
      }
    }
  }

  List.filled_by(unknowns, i => normal[i].target / normal[i].terms[i])
}
