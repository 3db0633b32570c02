// The meadow that the page's address names, which isn't always the one that's being played.
import router
import ./play
import ./rules/sowing { MeadowNumber }

pub live meadow = MeadowNumber.of(try router.query("meadow")?.to_int())

// A link to another meadow waits while a game is at stake. Nothing is played until the player has
// chosen between them.
pub live is_waiting = @meadow is some(linked) and linked != play.number and play.game.is_at_stake()

// Gives up the game for the link that's waiting.
pub fn follow() {
  if @is_waiting and @meadow is some(linked) { play.start_in(linked) }
}

// Changes the address to that of the meadow that's being played.
pub fn point_here() { router.replace("?meadow={play.number}") }

// Back and Forward stay in this page if a fragment was added to its address, and the entries on
// either side can come to name different meadows.
task hear_back_and_forward {
  loop {
    await Window.wait_for(["popstate"])
    if @meadow != play.number and not play.game.is_at_stake() { play.arrive_again() }
  }
}
