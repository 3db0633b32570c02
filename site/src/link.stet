// The meadow that the page's address names, which isn't always the one that's being played.
import router
import ./rules/sowing { MeadowNumber }

pub live meadow = MeadowNumber.of(try router.query("meadow")?.to_int())

pub fn point_at(number: MeadowNumber) { router.replace("?meadow={number}") }

// A link away from the meadow that's `played` has to wait if a game is at stake there. `on.arrive`
// is for an address that changes, with nothing at stake, while the page stays loaded.
pub helper watch(played: MeadowNumber, is_at_stake: Bool, on.arrive) {
  pub live waiting = if @meadow != played and is_at_stake { @meadow } else { none }

  // Back and Forward stay in this page if a fragment was added to its address, and the entries on
  // either side can come to name different meadows.
  task hear_back_and_forward {
    loop {
      await Window.wait_for(["popstate"])
      if @meadow != played and not is_at_stake { on.arrive() }
    }
  }
}
