// Every animation of the meadow is over by this many seconds into a phase.
pub const settled = 4.0

// Goes smoothly from 0 to 1, during the `length` seconds after `start`.
pub fn ease(seconds: F64, start: F64, length: F64) -> F64 {
  share = ((seconds - start) / length).clamp(0.0, 1.0)
  share * share * (3.0 - 2.0 * share)
}

expect [0.0, 1.0, 2.0, 3.0, 9.0].map(seconds => ease(seconds, 1.0, 2.0))
  == [0.0, 0.0, 0.5, 1.0, 1.0]
