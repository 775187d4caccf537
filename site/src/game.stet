// The state of the game, and all that the player can do to it.
import router
import storage
import ./rules/fault { Knob }
import ./rules/logbook { Job, Logbook, jobs_per_day }
import ./rules/playhead { Playhead, Way }
import ./rules/practice { Choices }
import ./rules/progress { Progress }
import ./rules/round { Move }
import ./rules/saved { Saved }
import ./rules/tab { Tab }
import ./sound

const melt_seconds = 2.6

// An address such as /?seed=7 deals the same puzzle whenever the logbook is the same.
fn asked_seed() -> Int? { router.query("seed")?.to_int() }

fn seed() -> Int { asked_seed() else Random.below(1 << 40) }

live slot = storage.slot("logbook", Saved {}, from_text: saved.read, on.outside_change: play(none))

var this_tab = Tab(Progress.open(@slot.value, seed(), asked_seed() is not none))

pub live round = @this_tab.round()
pub live has_chalk = @this_tab.has_chalk
pub live are_frames_back = @this_tab.are_frames_back
pub live is_practicing = @this_tab.practice is not none
pub live choices = @this_tab.choices

// The practice puzzles are numbered from 1, and the shop is 0.
pub live practice_number = if @is_practicing { @this_tab.practice_deals } else { 0 }

// Whether the puzzle in the window was dealt by a change of choice.
pub var was_chosen = false

pub live book = @this_tab.progress.book()
pub live is_day_over = @this_tab.progress.is_day_over()
pub live shows_certificate = @this_tab.progress.shows_certificate and not @is_practicing
pub live job_index = @this_tab.progress.earlier.jobs.size
pub live day = @job_index / jobs_per_day + 1
pub live today: List<Job> = @book.jobs[(@day - 1) * jobs_per_day..]

// After the melt, the player can look back at the fault as it was.
pub var shows_original = false
pub live shown = if @shows_original { @round.as_found() } else { @round }

pub var is_paused = prefers_stillness()
pub var playhead = Playhead(@round.puzzle.opening)
pub live film_seconds = @playhead.seconds()
pub live chalk_lines = @this_tab.chalk_lines(@film_seconds)

// The sets that the chalk leads to. They change too quickly to name while the film plays.
pub live named_sets: List<Int> = if @is_paused {
  @chalk_lines.map(line => line.witness)
} else {
  []
}

// However the film came to be still, the picture that it rests on says which set is wrong.
tested claim if @is_paused { @round.puzzle.is_clear_at(@film_seconds) }

// This goes from 0 to 1 as the frames melt.
pub var melted = if @round.phase == :revealed { 1.0 } else { 0.0 }

fn prefers_stillness() -> Bool { Window.matches_media("(prefers-reduced-motion: reduce)") }

task keep_time {
  var last_frame = await Window.next_frame()
  loop {
    now = await Window.next_frame()

    // A hidden tab gets no frames, so a long gap counts as a short one.
    seconds = min(now - last_frame, 250.0) / 1000.0
    last_frame = now
    if not @is_paused { @playhead = Playhead(@film_seconds + seconds) }
    if @round.phase == :revealed { @melted = min(@melted + seconds / melt_seconds, 1.0) }
  }
}

pub fn toggle_pause() {
  @is_paused = not @is_paused
  if @is_paused {
    @playhead = Playhead(@round.puzzle.still_from(@film_seconds))
  }
}

pub fn step(way: Way) {
  claim play never called
  claim never uses sound.make_notes

  @playhead = @playhead.stepped(@round.puzzle, way)
}

task start { save_opening() }

// Keeps a job that was dealt as the page opened, unless another tab has saved something meanwhile.
fn save_opening() {
  (found, opened) = (copy @slot.value, @this_tab.progress.saved())
  @slot.change(it => if it == found { it = copy opened })
}

// Makes a move in the room that the player is in. Returns whether its puzzle is still the same.
// A tab that's in practice catches up with the others only when it leaves.
fn play(move: Move?) -> ignorable Bool {
  if @this_tab.practice is none { return play_in_shop(copy @this_tab, move) }
  if move is some(made) { @this_tab.make_in_practice(made) }
  skip_the_melt_if_asked()
  true
}

// Catches up with the other tabs, and makes the move if there is one. Returns whether the job is
// still the one that this tab was showing.
fn play_in_shop(seen: Tab, move: Move?) -> Bool {
  proved require seen.practice is none

  dealing_seed = seed()
  show(@slot.change(it => seen.progress.catch_up(edit it, dealing_seed, move: move)))
  @this_tab.progress.is_same_job(seen.progress)
}

fn show(take now: Progress) {
  if @this_tab.follow(now) { start_film() }
  skip_the_melt_if_asked()
}

fn start_film() {
  (@playhead, @melted, @shows_original) = (Playhead(@round.puzzle.opening), 0.0, false)
}

fn skip_the_melt_if_asked() {
  if @round.phase == :revealed and prefers_stillness() { @melted = 1.0 }
}

pub fn pick(set: Int) {
  if not play(:pick(set)) { return }
  if set == @round.puzzle.culprit { sound.chime() } else { sound.buzz() }
}

pub fn give_up() { play(:give_up) }

pub fn turn(knob: Knob, clicks: Int) {
  before = @round.dial(knob)
  if play(:turn(knob, clicks)) and @round.dial(knob) != before { sound.click() }
}

pub fn center_knobs() { play(:center_knobs) }

pub fn ask_for_hint() { play(:ask_for_hint) }

pub fn melt() {
  if play(:melt) and @round.line() is some(job) {
    if job.was_seamless { sound.fanfare() } else { sound.sigh() }
  }
}

pub fn compare(shows_original: Bool) { @shows_original = shows_original }

pub fn switch_chalk(is_on: Bool) { @this_tab.switch_chalk(is_on) }

pub fn switch_frames(is_on: Bool) { @this_tab.switch_frames(is_on) }

pub fn close_shop() { play(:close_shop) }

pub fn next_job() { play(:next_job) }

// Enters the practice room, or deals another puzzle there.
pub fn practice() {
  @this_tab.deal_practice(@choices, seed())
  start_film()
  @was_chosen = false
}

pub fn choose(choices: Choices) {
  @this_tab.deal_practice(choices, seed())
  start_film()
  @was_chosen = true
}

pub fn back_to_shop() {
  @this_tab.leave_practice()
  play(none)
  start_film()
  @was_chosen = false
  if @round.phase == :revealed { @melted = 1.0 }
}

pub fn start_over() {
  fresh = Progress(Logbook {}, seed())
  @slot.set(fresh.saved())
  show(fresh)
}
