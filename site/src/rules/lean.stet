// Whether a player's rings run small or large, which a game's ending and the journal both say.
import ./score { Errors }

// A mean radius error under this many tenths of a percent is true to size.
const least_bias = 20

pub type Lean = small | true_to_size | large

// Which way rings run, by their mean radius error.
pub fn Lean.of(bias: Int) -> Lean {
  if bias.abs() < least_bias { :true_to_size } else if bias < 0 { :small } else { :large }
}

// In tenths of a percent, and negative for a ring that was too small.
pub fn signed_radius_error(errors: Errors, is_too_small: Bool) -> Int {
  if is_too_small { -Int(errors.radius) } else { Int(errors.radius) }
}
