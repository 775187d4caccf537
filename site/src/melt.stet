// How far the frames have melted in this tab.
import ./film_clock { prefers_stillness }
import ./game

const melt_seconds = 2.6

// This goes from 0 to 1, once the round in the window is revealed.
pub var amount = 0.0

// Readies the melt for a puzzle that's put in the window. One that's over isn't shown again.
pub fn reset(is_over: Bool) {
  @amount = if is_over { 1.0 } else { 0.0 }
}

pub fn run_for(seconds: F64) {
  if game.round.phase == :revealed { @amount = min(@amount + seconds / melt_seconds, 1.0) }
}

pub fn skip_if_asked() {
  if prefers_stillness() { run_for(melt_seconds) }
}
