// The state of the game, and all that the player can do to it.
import ./address { seed }
import ./rules/fault { Knob }
import ./rules/logbook { Job, jobs_per_day }
import ./rules/playhead { Playhead, Way }
import ./rules/practice { Choices }
import ./rules/progress { Progress }
import ./rules/round { Move }
import ./rules/tab { Tab }
import ./saving
import ./sound

const melt_seconds = 2.6

var this_tab = Tab(saving.opened)

pub live round = @this_tab.round()
pub live has_chalk = @this_tab.has_chalk
pub live are_frames_back = @this_tab.are_frames_back
pub live is_practicing = @this_tab.practice is not none
pub live choices = @this_tab.choices

// The practice puzzles are numbered from 1, and the shop is 0.
pub live practice_number = if @is_practicing { @this_tab.practice_deals } else { 0 }

// Whether the puzzle in the window was dealt by a change of choice.
pub var was_chosen = false

pub live book = @this_tab.progress.book()
pub live is_day_over = @this_tab.progress.is_day_over()
pub live shows_certificate = @this_tab.progress.shows_certificate and not @is_practicing
pub live job_index = @this_tab.progress.earlier.jobs.size
pub live day = @job_index / jobs_per_day + 1
pub live today: List<Job> = @book.jobs[(@day - 1) * jobs_per_day..]

// After the melt, the player can look back at the fault as it was.
pub var shows_original = false
pub live shown = if @shows_original { @round.as_found() } else { @round }

pub var is_paused = prefers_stillness()
pub var playhead = Playhead(@round.puzzle.opening)
pub live film_seconds = @playhead.seconds()
pub live chalk_lines = @this_tab.chalk_lines(@film_seconds)

// The sets that the chalk leads to. They change too quickly to name while the film plays.
pub live named_sets: List<Int> = if @is_paused {
  @chalk_lines.map(line => line.witness)
} else {
  []
}

// However the film came to be still, the picture that it rests on says which set is wrong.
tested claim if @is_paused { @round.puzzle.is_clear_at(@film_seconds) }

// This goes from 0 to 1 as the frames melt.
pub var melted = if @round.phase == :revealed { 1.0 } else { 0.0 }

fn prefers_stillness() -> Bool { Window.matches_media("(prefers-reduced-motion: reduce)") }

task keep_time {
  var last_frame = await Window.next_frame()
  loop {
    now = await Window.next_frame()

    // A hidden tab gets no frames, so a long gap counts as a short one.
    seconds = min(now - last_frame, 250.0) / 1000.0
    last_frame = now
    if not @is_paused { @playhead = Playhead(@film_seconds + seconds) }
    if @round.phase == :revealed { @melted = min(@melted + seconds / melt_seconds, 1.0) }
  }
}

pub fn toggle_pause() {
  @is_paused = not @is_paused
  if @is_paused {
    @playhead = Playhead(@round.puzzle.still_from(@film_seconds))
  }
}

pub fn step(way: Way) {
  claim make never called and saving.catch_up never called
  claim never uses sound.make_notes

  @playhead = @playhead.stepped(@round.puzzle, way)
}

// Makes a move in the room that the player is in. Returns whether its puzzle is still the same,
// which it isn't if another tab has moved on to a new job meanwhile.
fn make(move: Move) -> ignorable Bool {
  if @this_tab.practice is none {
    seen = copy @this_tab
    follow(saving.catch_up(seen, move: move))
    return @this_tab.progress.is_same_job(seen.progress)
  }

  @this_tab.make_in_practice(move)
  skip_the_melt_if_asked()
  true
}

// Takes up what another tab has saved. A tab that's in practice does so only when it leaves.
pub fn catch_up() {
  if @this_tab.practice is none { follow(saving.catch_up(@this_tab)) }
}

fn follow(take now: Progress) {
  if @this_tab.follow(now) { start_film() }
  skip_the_melt_if_asked()
}

fn start_film() {
  (@playhead, @melted, @shows_original) = (Playhead(@round.puzzle.opening), 0.0, false)
}

fn skip_the_melt_if_asked() {
  if @round.phase == :revealed and prefers_stillness() { @melted = 1.0 }
}

pub fn pick(set: Int) {
  if not make(:pick(set)) { return }
  if set == @round.puzzle.culprit { sound.chime() } else { sound.buzz() }
}

pub fn give_up() { make(:give_up) }

pub fn turn(knob: Knob, clicks: Int) {
  before = @round.dial(knob)
  if make(:turn(knob, clicks)) and @round.dial(knob) != before { sound.click() }
}

pub fn center_knobs() { make(:center_knobs) }

pub fn ask_for_hint() { make(:ask_for_hint) }

pub fn melt() {
  if make(:melt) and @round.line() is some(job) {
    if job.was_seamless { sound.fanfare() } else { sound.sigh() }
  }
}

pub fn compare(shows_original: Bool) { @shows_original = shows_original }

pub fn switch_chalk(is_on: Bool) { @this_tab.switch_chalk(is_on) }

pub fn switch_frames(is_on: Bool) { @this_tab.switch_frames(is_on) }

pub fn close_shop() { make(:close_shop) }

pub fn next_job() { make(:next_job) }

// Enters the practice room, or deals another puzzle there.
pub fn practice() {
  @this_tab.deal_practice(@choices, seed())
  start_film()
  @was_chosen = false
}

pub fn choose(choices: Choices) {
  @this_tab.deal_practice(choices, seed())
  start_film()
  @was_chosen = true
}

pub fn back_to_shop() {
  @this_tab.leave_practice()
  catch_up()
  start_film()
  @was_chosen = false
  if @round.phase == :revealed { @melted = 1.0 }
}

pub fn start_over() { follow(saving.wipe()) }
