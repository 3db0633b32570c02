// The game that's being played, and all that the player can do to it.
import router
import ./rules/game { Game }
import ./rules/sowing { MeadowNumber, last_meadow, sow }

pub var number = linked_number() else random_number()
pub live land = sow(@number)
pub var game = Game(@land.meadow)

fn linked_number() -> MeadowNumber? { MeadowNumber.of(try router.query("meadow")?.to_int()) }

fn random_number() -> MeadowNumber { 1 + Random.below(last_meadow) }
