// How far the player has got: the logbook, and the one job in hand.
import ./logbook { Logbook, jobs_per_day }
import ./puzzle { next_puzzle }
import ./round { Move, Round }
import ./saved { Docket, Saved }

pub type Progress {
  // The jobs before the one in hand. Its puzzle was dealt from these and the seed.
  pub readonly earlier: Logbook,
  pub readonly seed: Int,
  pub readonly round: Round,
  pub readonly shows_certificate: Bool = false,
}
  claim identical(@round.puzzle, next_puzzle(@earlier, @seed))
  claim every set in @round.cleared { @round.puzzle.has_set(set) }
  claim if @shows_certificate { @round.phase == :revealed and @earlier.jobs.size % 12 == 11 }

pub fn Progress.new(take earlier: Logbook, seed: Int) -> Progress {
  claim result.earlier == old earlier and result.seed == seed and not result.is_begun()

  round = Round(next_puzzle(earlier, seed))
  Progress { earlier, seed, round }
}

// The job in hand is in the logbook from the melt on. Nothing adds it, so it can't be there twice.
pub fn Progress.book(self) -> Logbook {
  claim result.jobs
    == (if @round.line() is some(job) { @earlier.jobs + [job] } else { @earlier.jobs })

  var book = copy @earlier
  if @round.line() is some(job) { book.jobs.push(job) }
  book
}

pub fn Progress.is_day_over(self) -> Bool {
  @round.phase == :revealed and (@earlier.jobs.size + 1) % jobs_per_day == 0
}

// A move that doesn't suit the job's stage does nothing. The seed is for dealing the next job.
pub fn Progress.make(edit self, move: Move, seed: Int) {
  spec was = old self
  spec moves_on = move == :next_job
    and was.round.phase == :revealed
    and (was.shows_certificate or was.earlier.jobs.size % 12 != 11)
  claim if moves_on { identical(self, Progress(was.book(), seed)) } else { @is_same_job(was) }

  // Only the melt changes the logbook, and it adds just this job's line.
  claim if move == :melt and was.round.phase == :tuning {
    @round.line() is some(job) and @book().jobs == was.book().jobs + [job]
  } else {
    @book().jobs == was.book().jobs
  }

  // The move that begins a job settles whether it's spotted, and no later one can change that.
  claim if not moves_on {
    @is_spotted()
      == (if was.is_begun() { was.is_spotted() } else { move == :pick(was.round.puzzle.culprit) })
  }

  claim if not moves_on {
    @is_begun()
      == (was.is_begun()
        or move == :give_up
        or (move is :pick(set) and was.round.puzzle.has_set(set)))
  }

  match move {
    :close_shop => if @is_day_over() { @shows_certificate = true }
    :next_job => if @round.phase == :revealed and @shows_certificate == @is_day_over() {
      self = Progress(@book(), seed)
    }
    else => @round.make(move)
  }
}

pub fn Progress.saved(self) -> Saved {
  claim @is_saved_as(result)

  docket = Docket {
    number: @earlier.jobs.size,
    seed: @seed,
    work: @round.work(),
    has_hint: @round.has_hint,
    is_closed: @shows_certificate,
  }

  Saved { jobs: @book().jobs, in_hand: docket }
}

// Gives none unless real play could have saved this. Dealing is slow, so if `known` has the same
// puzzle, it's taken from there.
fn resume(saved: Saved, known: read Progress?) -> Progress? {
  claim if result is some(progress) { progress.saved() == saved }
  claim every real: Progress {
    if real.is_saved_as(saved) { result is some(progress) and identical(progress, real) }
  }

  docket = try saved.in_hand
  if docket.number > saved.jobs.size { return none }
  (earlier, seed) = (Logbook { jobs: saved.jobs[..docket.number] }, docket.seed)
  prove every real: Progress {
    if real.is_saved_as(saved) { identical(real.earlier, earlier) }
  }

  puzzle = match known {
    some(other) if other.seed == seed and other.earlier == earlier => copy other.round.puzzle
    else => next_puzzle(earlier, seed)
  }

  round = try Round.resume(puzzle, docket.work, has_hint: docket.has_hint)
  var progress = Progress { earlier, seed, round }
  progress.shows_certificate = docket.is_closed and progress.is_day_over()

  if progress.saved() == saved { progress } else { none }
}

// Takes up the saved job as the page opens, or else deals one. A seed that the address asked for
// takes the place of a job that isn't begun.
pub fn Progress.open(saved: Saved, seed: Int, is_asked_for: Bool) -> Progress {
  claim result.book().jobs == saved.jobs
  claim result.saved() == saved or identical(result, Progress(Logbook { jobs: saved.jobs }, seed))
  claim every real: Progress {
    if real.is_saved_as(saved) {
      if real.is_begun() or not is_asked_for {
        identical(result, real)
      } else {
        identical(result, Progress(Logbook { jobs: saved.jobs }, seed))
      }
    }
  }

  is_begun = saved.in_hand is some(docket) and docket.work.is_begun()
  kept = if is_asked_for and not is_begun { none } else { resume(saved, none) }
  kept else Progress(Logbook { jobs: saved.jobs }, seed)
}

// Catches a tab up with what's saved, and then makes its move there, if it has one. The tab may
// have missed what others did, so a move that was meant for another job is dropped.
pub fn Progress.catch_up(self, edit saved: Saved, seed: Int, move: Move? = none) -> Progress {
  claim result.is_saved_as(saved)

  // However far behind this tab is, its move does just what it would in the tab that saved last.
  claim every newest: Progress {
    if newest.is_saved_as(old saved) {
      if move is some(made) and @is_same_job(newest) {
        identical(result, after_making(newest, made, seed))
      } else {
        identical(result, newest)
      }
    }
  }

  // Whatever was saved and whatever this tab last saw, no line is lost, and only a melt adds one.
  claim saved.jobs == old saved.jobs
    or (move == some(:melt)
      and result.round.line() is some(job)
      and saved.jobs == old saved.jobs + [job])

  var now = resume(saved, self) else Progress(Logbook { jobs: saved.jobs }, seed)
  if move is some(made) and now.is_same_job(self) { now.make(made, seed) }
  saved = now.saved()
  now
}

pub fn Progress.is_same_job(self, other: Progress) -> Bool {
  claim if result { identical(@round.puzzle, other.round.puzzle) }
  claim if @seed == other.seed and @earlier == other.earlier { result }

  @seed == other.seed and @earlier == other.earlier
}

spec fn Progress.is_begun(self) -> Bool {
  @round.phase != :searching or not @round.cleared.is_empty()
}

spec fn Progress.is_spotted(self) -> Bool { @round.finding == some(:first_pick) }

spec fn Progress.is_saved_as(self, saved: Saved) -> Bool {
  saved.jobs == (if @round.line() is some(job) { @earlier.jobs + [job] } else { @earlier.jobs })
    and saved.in_hand is some(docket)
    and docket.number == @earlier.jobs.size
    and docket.seed == @seed
    and docket.work == @round.work()
    and docket.has_hint == @round.has_hint
    and docket.is_closed == @shows_certificate
}

spec fn after_making(progress: Progress, move: Move, seed: Int) -> Progress {
  var after = copy progress
  after.make(move, seed)
  after
}
