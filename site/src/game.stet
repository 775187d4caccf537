// The state of the game, and all that the player can do to it.
import router
import storage
import ./rules/fault { Knob }
import ./rules/logbook { Job, Logbook, jobs_per_day }
import ./rules/puzzle { next_puzzle }
import ./rules/round { Round }
import ./sound

const melt_seconds = 2.6

// An address such as /?seed=7 deals the same puzzle whenever the logbook is the same.
fn seed() -> Int { router.query("seed")?.to_int() else Random.below(1 << 40) }

live saved = storage.slot("logbook", Logbook {})
pub live book = @saved.value

pub var round = Round(next_puzzle(@book, seed()))

// Where this round's line went in the logbook, once its frames have melted. Another tab may since
// have added more lines, or wiped them all.
var logged_at: Int? = none
pub live job_index = min(@logged_at else @book.jobs.size, @book.jobs.size)
pub live day = @job_index / jobs_per_day + 1

pub live today: List<Job> =
  @book.jobs[(@day - 1) * jobs_per_day..min(@day * jobs_per_day, @book.jobs.size)]

pub live is_day_over = @today.size == jobs_per_day

var wants_to_close = false
pub live is_closed = @wants_to_close and @is_day_over

// After the melt, the player can look back at the fault as it was.
pub var shows_original = false
pub live shown = if @shows_original { @round.as_found() } else { @round }

pub var is_paused = prefers_stillness()
pub var film_seconds = @round.puzzle.opening

// However the film came to be still, the picture that it rests on says which set is wrong.
tested claim if @is_paused { @round.puzzle.is_clear_at(@film_seconds) }

// This goes from 0 to 1 as the frames melt.
pub var melted = 0.0

fn prefers_stillness() -> Bool { Window.matches_media("(prefers-reduced-motion: reduce)") }

task keep_time {
  var last_frame = await Window.next_frame()
  loop {
    now = await Window.next_frame()

    // A hidden tab gets no frames, so a long gap counts as a short one.
    seconds = min(now - last_frame, 250.0) / 1000.0
    last_frame = now
    if not @is_paused { @film_seconds += seconds }
    if @round.phase == :revealed { @melted = min(@melted + seconds / melt_seconds, 1.0) }
  }
}

pub fn toggle_pause() {
  @is_paused = not @is_paused
  if @is_paused { @film_seconds = @round.puzzle.still_from(@film_seconds) }
}

pub fn pick(set: Int) {
  @round.pick(set)
  if set == @round.puzzle.culprit { sound.chime() } else { sound.buzz() }
}

pub fn give_up() { @round.give_up() }

pub fn turn(knob: Knob, clicks: Int) {
  before = @round.dial(knob)
  @round.turn(knob, clicks)
  if @round.dial(knob) != before { sound.click() }
}

pub fn center_knobs() { @round.center_knobs() }

pub fn melt() {
  if @round.phase != :tuning { return }
  @round.melt()
  job = @round.line() else return
  @logged_at = @saved.change(it => {
    it.jobs.push(job)
    it.jobs.size - 1
  })

  if job.was_seamless { sound.fanfare() } else { sound.sigh() }
  if prefers_stillness() { @melted = 1.0 }
}

pub fn compare(shows_original: Bool) { @shows_original = shows_original }

pub fn close_shop() { @wants_to_close = true }

pub fn next_job() {
  @round = Round(next_puzzle(@book, seed()))
  (@film_seconds, @melted) = (@round.puzzle.opening, 0.0)
  (@logged_at, @shows_original, @wants_to_close) = (none, false, false)
}

pub fn start_over() {
  @saved.set(Logbook {})
  next_job()
}
