// How far the player has got: the logbook, and the one job in hand.
import ./fault { Knob }
import ./logbook { Logbook, jobs_per_day }
import ./puzzle { next_puzzle }
import ./round { Round }
import ./saved { Docket, Saved }

pub type Move =
  | pick(set: Int)
  | give_up
  | turn(knob: Knob, clicks: Int)
  | center_knobs
  | ask_for_hint
  | melt
  | close_shop
  | next_job

pub type Progress {
  // The jobs before the one in hand. Its puzzle was dealt from these and the seed.
  pub readonly earlier: Logbook,
  pub readonly seed: Int,
  pub readonly round: Round,
  pub readonly has_hint: Bool = false,
  // Whether the day's certificate is open.
  pub readonly is_closed: Bool = false,
}
  claim identical(@round.puzzle, next_puzzle(@earlier, @seed))
  claim every set in @round.cleared { @round.puzzle.has_set(set) }
  claim if @has_hint { @round.phase != :searching }
  claim if @is_closed { @round.phase == :revealed and @earlier.jobs.size % 12 == 11 }

pub fn Progress.new(take earlier: Logbook, seed: Int) -> Progress {
  round = Round(next_puzzle(earlier, seed))
  Progress { earlier, seed, round }
}

// The job in hand is in the logbook from the melt on. Nothing adds it, so it can't be there twice.
pub fn Progress.book(self) -> Logbook {
  var book = copy @earlier
  if @round.line() is some(job) { book.jobs.push(job) }
  book
}

pub fn Progress.is_day_over(self) -> Bool {
  @round.phase == :revealed and (@earlier.jobs.size + 1) % jobs_per_day == 0
}

// A move that doesn't suit the job's stage does nothing. The seed is for dealing the next job.
pub fn Progress.make(edit self, move: Move, seed: Int) {
  match move {
    :pick(set) => if @round.puzzle.has_set(set) { @round.pick(set) }
    :give_up => @round.give_up()
    :turn(knob, clicks) => @round.turn(knob, clicks)
    :center_knobs => @round.center_knobs()
    :ask_for_hint => if @round.phase == :tuning { @has_hint = true }
    :melt => @round.melt()
    :close_shop => if @is_day_over() { @is_closed = true }
    :next_job => if @round.phase == :revealed and @is_closed == @is_day_over() {
      self = Progress(@book(), seed)
    }
  }
}

pub fn Progress.saved(self) -> Saved {
  docket = Docket {
    number: @earlier.jobs.size,
    seed: @seed,
    work: @round.work(),
    has_hint: @has_hint,
    is_closed: @is_closed,
  }

  Saved { jobs: @book().jobs, in_hand: docket }
}

// Gives none unless real play could have saved this. Dealing is slow, so if `known` has the same
// puzzle, it's taken from there.
fn resume(saved: Saved, known: read Progress?) -> Progress? {
  docket = try saved.in_hand
  if docket.number > saved.jobs.size { return none }
  (earlier, seed) = (Logbook { jobs: saved.jobs[..docket.number] }, docket.seed)
  puzzle = match known {
    some(other) if other.seed == seed and other.earlier == earlier => copy other.round.puzzle
    else => next_puzzle(earlier, seed)
  }

  var progress = Progress { earlier, seed, round: try Round.resume(puzzle, docket.work) }
  progress.has_hint = docket.has_hint and progress.round.phase != :searching
  progress.is_closed = docket.is_closed and progress.is_day_over()
  if progress.saved() == saved { progress } else { none }
}

// Takes up the saved job as the page opens, or else deals one. A seed that the address asked for
// takes the place of a job that isn't begun.
pub fn Progress.open(saved: Saved, seed: Int, is_asked_for: Bool) -> Progress {
  is_begun = saved.in_hand is some(docket) and docket.work.is_begun()
  kept = if is_asked_for and not is_begun { none } else { resume(saved, none) }
  kept else Progress(Logbook { jobs: saved.jobs }, seed)
}

// Catches a tab up with what's saved, and makes its move there. The tab may have missed what others
// did, so a move that was meant for another job is dropped.
pub fn Progress.play(self, edit saved: Saved, move: Move?, seed: Int) -> Progress {
  var now = resume(saved, self) else Progress(Logbook { jobs: saved.jobs }, seed)
  if move is some(made) and now.is_same_job(self) { now.make(made, seed) }
  saved = now.saved()
  now
}

pub fn Progress.is_same_job(self, other: Progress) -> Bool {
  @seed == other.seed and @earlier == other.earlier
}
