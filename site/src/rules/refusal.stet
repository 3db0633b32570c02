// Why a stroke or a tap did nothing. remarks.stet has what the page says for each.
pub type Refusal =
  // A stroke fits an earlier year's flowers best.
  | gone_to_flower
  // A stroke goes only this far around its ring.
  | stopped_short(degrees: Int)
  // A stroke is a loop, but not around its ring's center.
  | beside_center
  // A stroke does go around that center, but too close to it.
  | near_center
  // A tap is on no mushroom.
  | no_mushroom
  // A tap is on a mushroom that can't be picked.
  | basket_full
  | ring_needs_it
  // The meadow moved on the screen while the pointer was down.
  | meadow_moved
