// Keeps the logbook and the job in hand in the browser, where every tab shares them.
import storage
import ./address { asked_seed, seed }
import ./game
import ./rules/logbook { Logbook }
import ./rules/progress { Progress }
import ./rules/round { Move }
import ./rules/saved { Saved }
import ./rules/tab { Tab }

live slot =
  storage.slot("logbook", Saved {}, from_text: saved.read, on.outside_change: game.catch_up())

// What the page opened on.
pub var opened = Progress.open(@slot.value, seed(), asked_seed() is not none)

task start { save_opening() }

// Keeps a job that was dealt as the page opened, unless another tab has saved something meanwhile.
fn save_opening() {
  (found, opening) = (copy @slot.value, @opened.saved())
  @slot.change(it => if it == found { it = copy opening })
}

// Catches a tab up with the others, makes its move if it has one, and saves what that comes to.
pub fn catch_up(seen: Tab, move: Move? = none) -> Progress {
  proved require seen.practice is none

  dealing_seed = seed()
  @slot.change(it => seen.progress.catch_up(edit it, dealing_seed, move: move))
}

pub fn wipe() -> Progress {
  fresh = Progress(Logbook {}, seed())
  @slot.set(fresh.saved())
  fresh
}
