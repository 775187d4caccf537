// What one tab has that the others don't: its copy of the job in hand, and its switches.
import ./chalk { ChalkLine }
import ./progress { Progress }

pub type Tab {
  pub readonly job: Progress,
  pub readonly has_chalk: Bool = false,
  // Whether the frames have been put back, after the melt.
  pub readonly has_frames: Bool = false,
}
  claim if @has_chalk or @has_frames { @job.round.phase == :revealed }

pub fn Tab.new(take job: Progress) -> Tab {
  claim identical(result.job, old job) and not result.has_chalk and not result.has_frames

  Tab { job }
}

// Takes up the job as it now stands, and returns whether that's a new puzzle.
pub fn Tab.follow(edit self, take now: Progress) -> Bool {
  claim identical(@job, old now)
  claim if not (old now).is_same_job(old @job) { result }
  claim @has_chalk == (old @has_chalk and not result)
  claim @has_frames == (old @has_frames and not result)

  // Starting over can deal the very same job again.
  is_new =
    not now.is_same_job(@job) or (@job.round.phase == :revealed and now.round.phase != :revealed)
  if is_new { self = Tab(now) } else { @job = now }
  is_new
}

pub fn Tab.switch_chalk(edit self, is_on: Bool) {
  claim identical(self, Tab { ..old self, has_chalk: is_on and @job.round.phase == :revealed })

  @has_chalk = is_on and @job.round.phase == :revealed
}

pub fn Tab.switch_frames(edit self, is_on: Bool) {
  claim identical(self, Tab { ..old self, has_frames: is_on and @job.round.phase == :revealed })

  @has_frames = is_on and @job.round.phase == :revealed
}

// The chalk to draw at this time in the film.
pub fn Tab.chalk_lines(self, seconds: F64) -> List<ChalkLine> {
  claim if @has_chalk { identical(result, chalk.lines(@job.round.puzzle, seconds)) }
  claim if not @has_chalk or @job.round.phase != :revealed { result.is_empty() }

  if @has_chalk { chalk.lines(@job.round.puzzle, seconds) } else { [] }
}
