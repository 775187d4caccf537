// The state of the game, and all that the player can do to it.
import router
import storage
import ./rules/fault { Knob }
import ./rules/logbook { Job, Logbook, jobs_per_day }
import ./rules/progress { Move, Progress }
import ./rules/saved { Saved }
import ./sound

const melt_seconds = 2.6

// An address such as /?seed=7 deals the same puzzle whenever the logbook is the same.
fn asked_seed() -> Int? { router.query("seed")?.to_int() }

fn seed() -> Int { asked_seed() else Random.below(1 << 40) }

live slot = storage.slot("logbook", Saved {}, from_text: saved.read, on.outside_change: play(none))

// This tab's copy of what's saved, with its puzzle dealt.
var latest = Progress.open(@slot.value, seed(), asked_seed() is not none)

pub live round = @latest.round
pub live book = @latest.book()
pub live has_hint = @latest.has_hint
pub live is_day_over = @latest.is_day_over()
pub live is_closed = @latest.is_closed
pub live job_index = @latest.earlier.jobs.size
pub live day = @job_index / jobs_per_day + 1
pub live today: List<Job> = @book.jobs[(@day - 1) * jobs_per_day..]

// After the melt, the player can look back at the fault as it was.
pub var shows_original = false
pub live shown = if @shows_original { @round.as_found() } else { @round }

pub var is_paused = prefers_stillness()
pub var film_seconds = @round.puzzle.opening

// However the film came to be still, the picture that it rests on says which set is wrong.
tested claim if @is_paused { @round.puzzle.is_clear_at(@film_seconds) }

// This goes from 0 to 1 as the frames melt.
pub var melted = if @round.phase == :revealed { 1.0 } else { 0.0 }

fn prefers_stillness() -> Bool { Window.matches_media("(prefers-reduced-motion: reduce)") }

task keep_time {
  var last_frame = await Window.next_frame()
  loop {
    now = await Window.next_frame()

    // A hidden tab gets no frames, so a long gap counts as a short one.
    seconds = min(now - last_frame, 250.0) / 1000.0
    last_frame = now
    if not @is_paused { @film_seconds += seconds }
    if @round.phase == :revealed { @melted = min(@melted + seconds / melt_seconds, 1.0) }
  }
}

pub fn toggle_pause() {
  @is_paused = not @is_paused
  if @is_paused { @film_seconds = @round.puzzle.still_from(@film_seconds) }
}

task start { save_opening() }

// Keeps a job that was dealt as the page opened, unless another tab has saved something meanwhile.
fn save_opening() {
  (found, opened) = (copy @slot.value, @latest.saved())
  @slot.change(it => if it == found { it = copy opened })
}

// Catches up with the other tabs, and makes the move if there is one. Returns whether the job is
// still the one that this tab was showing.
fn play(move: Move?) -> ignorable Bool {
  (seen, dealing_seed) = (copy @latest, seed())
  show(@slot.change(it => seen.play(edit it, move, dealing_seed)))
  @latest.is_same_job(seen)
}

fn show(take now: Progress) {
  is_melted = now.round.phase == :revealed

  // Starting over can deal the very same job again.
  is_new = not now.is_same_job(@latest) or (@round.phase == :revealed and not is_melted)
  if is_new {
    (@film_seconds, @melted, @shows_original) = (now.round.puzzle.opening, 0.0, false)
  }

  if is_melted and prefers_stillness() { @melted = 1.0 }
  @latest = now
}

pub fn pick(set: Int) {
  if not play(:pick(set)) { return }
  if set == @round.puzzle.culprit { sound.chime() } else { sound.buzz() }
}

pub fn give_up() { play(:give_up) }

pub fn turn(knob: Knob, clicks: Int) {
  before = @round.dial(knob)
  if play(:turn(knob, clicks)) and @round.dial(knob) != before { sound.click() }
}

pub fn center_knobs() { play(:center_knobs) }

pub fn ask_for_hint() { play(:ask_for_hint) }

pub fn melt() {
  if play(:melt) and @round.line() is some(job) {
    if job.was_seamless { sound.fanfare() } else { sound.sigh() }
  }
}

pub fn compare(shows_original: Bool) { @shows_original = shows_original }

pub fn close_shop() { play(:close_shop) }

pub fn next_job() { play(:next_job) }

pub fn start_over() {
  fresh = Progress(Logbook {}, seed())
  @slot.set(fresh.saved())
  show(fresh)
}
