// How far the player has got: the logbook, and the one job in hand.
import ./fault { Knob }
import ./logbook { Logbook, jobs_per_day }
import ./puzzle { next_puzzle }
import ./round { Round }

pub type Move =
  | pick(set: Int)
  | give_up
  | turn(knob: Knob, clicks: Int)
  | center_knobs
  | ask_for_hint
  | melt
  | close_shop
  | next_job

pub type Progress {
  // The jobs before the one in hand. Its puzzle was dealt from these and the seed.
  pub readonly earlier: Logbook,
  pub readonly seed: Int,
  pub readonly round: Round,
  pub readonly has_hint: Bool = false,
  // Whether the day's certificate is open.
  pub readonly is_closed: Bool = false,
}
  claim identical(@round.puzzle, next_puzzle(@earlier, @seed))
  claim every set in @round.cleared { @round.puzzle.has_set(set) }
  claim if @has_hint { @round.phase != :searching }
  claim if @is_closed { @round.phase == :revealed and @earlier.jobs.size % 12 == 11 }

pub fn Progress.new(take earlier: Logbook, seed: Int) -> Progress {
  round = Round(next_puzzle(earlier, seed))
  Progress { earlier, seed, round }
}

// The job in hand is in the logbook from the melt on. Nothing adds it, so it can't be there twice.
pub fn Progress.book(self) -> Logbook {
  var book = copy @earlier
  if @round.line() is some(job) { book.jobs.push(job) }
  book
}

pub fn Progress.is_day_over(self) -> Bool {
  @round.phase == :revealed and (@earlier.jobs.size + 1) % jobs_per_day == 0
}

// A move that doesn't suit the job's stage does nothing. The seed is for dealing the next job.
pub fn Progress.make(edit self, move: Move, seed: Int) {
  match move {
    :pick(set) => if @round.puzzle.has_set(set) { @round.pick(set) }
    :give_up => @round.give_up()
    :turn(knob, clicks) => @round.turn(knob, clicks)
    :center_knobs => @round.center_knobs()
    :ask_for_hint => if @round.phase == :tuning { @has_hint = true }
    :melt => @round.melt()
    :close_shop => if @is_day_over() { @is_closed = true }
    :next_job => if @round.phase == :revealed and @is_closed == @is_day_over() {
      self = Progress(@book(), seed)
    }
  }
}
