// The room that the player is in, the puzzle in its window, and the moves that can be made on it.
import ./address { seed }
import ./film_clock
import ./melt
import ./rules/fault { Knob }
import ./rules/logbook { Job, jobs_per_day }
import ./rules/practice { Choices }
import ./rules/progress { Progress }
import ./rules/round { Move }
import ./rules/tab { Tab }
import ./saving
import ./sound

var this_tab = Tab(saving.opened)

pub live round = @this_tab.round()
pub live has_chalk = @this_tab.has_chalk
pub live are_frames_back = @this_tab.are_frames_back
pub live is_practicing = @this_tab.practice is not none
pub live choices = @this_tab.choices

// The practice puzzles are numbered from 1, and the shop is 0.
pub live practice_number = if @is_practicing { @this_tab.practice_deals } else { 0 }

// A list in the practice room keeps the focus when it deals, or the arrow keys couldn't go down it.
pub var choice_keeps_focus = false

pub live book = @this_tab.progress.book()
pub live is_day_over = @this_tab.progress.is_day_over()
pub live shows_certificate = @this_tab.progress.shows_certificate and not @is_practicing
pub live job_index = @this_tab.progress.earlier.jobs.size
pub live day = @job_index / jobs_per_day + 1
pub live today: List<Job> = @book.jobs[(@day - 1) * jobs_per_day..]

// After the melt, the player can look back at the fault as it was.
pub var shows_original = false
pub live shown = if @shows_original { @round.as_found() } else { @round }

pub live chalk_lines = @this_tab.chalk_lines(film_clock.seconds)

// The sets that the chalk leads to. They change too quickly to name while the film plays.
pub live named_sets: List<Int> = if film_clock.is_paused {
  @chalk_lines.map(line => line.witness)
} else {
  []
}

task start { put_in_window(is_coming_back: true) }

// Shows the round from its opening picture. If the player is coming back to it, any melt is over.
fn put_in_window(is_coming_back: Bool = false) {
  film_clock.rewind()
  melt.reset(is_over: is_coming_back and @round.phase == :revealed)
  @shows_original = false
}

// Makes a move in the room that the player is in. Returns whether its puzzle is still the same,
// which it isn't if another tab has moved on to a new job meanwhile.
fn make(move: Move) -> ignorable Bool {
  if @this_tab.practice is none {
    seen = copy @this_tab
    follow(saving.catch_up(seen, move: move))
    return @this_tab.progress.is_same_job(seen.progress)
  }

  @this_tab.make_in_practice(move)
  melt.skip_if_asked()
  true
}

// Takes up what another tab has saved. A tab that's in practice does so only when it leaves.
pub fn catch_up() {
  if @this_tab.practice is none { follow(saving.catch_up(@this_tab)) }
}

fn follow(take now: Progress) {
  if @this_tab.follow(now) { put_in_window() }
  melt.skip_if_asked()
}

pub fn pick(set: Int) {
  if not make(:pick(set)) { return }
  if set == @round.puzzle.culprit { sound.chime() } else { sound.buzz() }
}

pub fn give_up() { make(:give_up) }

pub fn turn(knob: Knob, clicks: Int) {
  before = @round.dial(knob)
  if make(:turn(knob, clicks)) and @round.dial(knob) != before { sound.click() }
}

pub fn center_knobs() { make(:center_knobs) }

pub fn ask_for_hint() { make(:ask_for_hint) }

pub fn melt_frames() {
  if make(:melt) and @round.line() is some(job) {
    if job.was_seamless { sound.fanfare() } else { sound.sigh() }
  }
}

pub fn compare(shows_original: Bool) { @shows_original = shows_original }

pub fn switch_chalk(is_on: Bool) { @this_tab.switch_chalk(is_on) }

pub fn switch_frames(is_on: Bool) { @this_tab.switch_frames(is_on) }

pub fn close_shop() { make(:close_shop) }

pub fn next_job() { make(:next_job) }

// Enters the practice room, or deals another puzzle there. `chosen` is for a change of choice.
pub fn deal_practice(chosen: Choices? = none) {
  @this_tab.deal_practice(chosen else @choices, seed())
  @choice_keeps_focus = chosen is not none
  put_in_window()
}

pub fn back_to_shop() {
  @this_tab.leave_practice()
  _ = @this_tab.follow(saving.catch_up(@this_tab))
  @choice_keeps_focus = false
  put_in_window(is_coming_back: true)
}

pub fn start_over() { follow(saving.wipe()) }
