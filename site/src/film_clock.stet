// Where this tab's film has got to, and whether it's paused.
import ./game
import ./melt
import ./rules/playhead { Playhead, Way }
import ./saving
import ./sound

pub var is_paused = prefers_stillness()

// game.stet rewinds this for each puzzle before it's drawn, even the one that the page opens on.
pub var playhead = Playhead(0.0)
pub live seconds = @playhead.seconds()

// However the film came to be still, the picture that it rests on says which set is wrong.
tested claim if @is_paused { game.round.puzzle.is_clear_at(@seconds) }

pub fn prefers_stillness() -> Bool { Window.matches_media("(prefers-reduced-motion: reduce)") }

// The frames melt even while the film is paused.
task keep_time {
  var last_frame = await Window.next_frame()
  loop {
    now = await Window.next_frame()

    // A hidden tab gets no frames, so a long gap counts as a short one.
    elapsed = min(now - last_frame, 250.0) / 1000.0
    last_frame = now
    if not @is_paused { @playhead = Playhead(@seconds + elapsed) }
    melt.run_for(elapsed)
  }
}

pub fn rewind() { @playhead = Playhead(game.round.puzzle.opening) }

pub fn toggle_pause() {
  @is_paused = not @is_paused
  if @is_paused { @playhead = Playhead(game.round.puzzle.still_from(@seconds)) }
}

pub fn step(way: Way) {
  claim game.make never called and saving.catch_up never called
  claim never uses sound.make_notes

  @playhead = @playhead.stepped(game.round.puzzle, way)
}
