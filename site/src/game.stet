// The state of the game, and all that the player can do to it.
import router
import ./rules/fault { Knob }
import ./rules/puzzle
import ./rules/round { Round }

const melt_seconds = 2.6

// An address such as /?seed=7 deals the same puzzles every time.
var seed = router.query("seed")?.to_int() else Random.below(1 << 40)

pub var round = Round(puzzle.deal(@seed, :sea, :position, 30))

// After the melt, the player can look back at the fault as it was.
pub var shows_original = false
pub live shown = if @shows_original { @round.as_found() } else { @round }

pub var is_paused = prefers_stillness()
pub var film_seconds = 0.0

// This goes from 0 to 1 as the frames melt.
pub var melted = 0.0

fn prefers_stillness() -> Bool { Window.matches_media("(prefers-reduced-motion: reduce)") }

task keep_time {
  var last_frame = await Window.next_frame()
  loop {
    now = await Window.next_frame()

    // A hidden tab gets no frames, so a long gap counts as a short one.
    seconds = min(now - last_frame, 250.0) / 1000.0
    last_frame = now
    if not @is_paused { @film_seconds += seconds }
    if @round.phase == :revealed { @melted = min(@melted + seconds / melt_seconds, 1.0) }
  }
}

pub fn toggle_pause() { @is_paused = not @is_paused }

pub fn pick(set: Int) { @round.pick(set) }

pub fn give_up() { @round.give_up() }

pub fn turn(knob: Knob, clicks: Int) { @round.turn(knob, clicks) }

pub fn center_knobs() { @round.center_knobs() }

pub fn melt() {
  _ = @round.melt() else return
  if prefers_stillness() { @melted = 1.0 }
}

pub fn compare(shows_original: Bool) { @shows_original = shows_original }
