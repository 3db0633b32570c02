// The highest total so far, which the browser keeps for all of its tabs.
import storage

live slot = storage.slot("fairy-ring-best", 0, shows_notice: false)

pub fn save_if_higher(total: Int) { @slot.change(it => it = max(it, total)) }

// It counts the game that has just ended, even if the browser wouldn't save that one's total.
pub fn counting(total: Int) -> Int { max(@slot.value, total) }
