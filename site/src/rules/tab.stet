// What one tab has that the others don't: its copy of the job in hand, its practice room, and its
// switches.
import ./chalk { ChalkLine }
import ./practice { Choices, practice_puzzle }
import ./progress { Progress }
import ./round { Move, Round }

pub type Tab {
  pub readonly job: Progress,
  // This is none while the player is in the shop.
  pub readonly practice: Round? = none,
  pub readonly choices: Choices = Choices {},
  pub readonly practice_deals: Int = 0,
  pub readonly has_chalk: Bool = false,
  // Whether the frames have been put back, after the melt.
  pub readonly has_frames: Bool = false,
}
  claim if @practice is some(practice) {
    @choices.are_met_by(practice.puzzle) and (not @has_chalk or practice.phase != :searching)
  } else {
    not @has_chalk or @job.round.phase == :revealed
  }
  claim if @has_frames {
    (if @practice is some(practice) { practice.phase } else { @job.round.phase }) == :revealed
  }

pub fn Tab.new(take job: Progress) -> Tab {
  claim identical(result.job, old job) and result.practice is none and result.has_switches_off()

  Tab { job }
}

spec fn Tab.has_switches_off(self) -> Bool { not @has_chalk and not @has_frames }

// The round that's in the window.
pub fn Tab.round(self) -> read Round {
  if @practice is some(practice) { practice } else { @job.round }
}

// Takes up the job as it now stands, and returns whether that puts a new puzzle in the window.
pub fn Tab.follow(edit self, take now: Progress) -> Bool {
  claim if @practice is none and not (old now).is_same_job(old @job) { result }
  claim if @practice is not none { not result }
  claim identical(self, Tab {
    ..old self,
    job: old now,
    has_chalk: old @has_chalk and not result,
    has_frames: old @has_frames and not result,
  })

  // Starting over can deal the very same job again.
  is_restarted = @job.round.phase == :revealed and now.round.phase != :revealed
  is_new = @practice is none and (is_restarted or not now.is_same_job(@job))
  if is_new { (@has_chalk, @has_frames) = (false, false) }
  @job = now
  is_new
}

// Deals a new practice puzzle, in the shop or at any stage of another.
pub fn Tab.deal_practice(edit self, choices: Choices, seed: Int) {
  claim identical(@job, old @job) and @choices == choices and @has_switches_off()
  claim identical(@practice, some(Round(practice_puzzle(choices, seed, old @practice_deals))))
  claim @practice_deals == old @practice_deals + 1

  @practice = Round(practice_puzzle(choices, seed, @practice_deals))
  (@choices, @has_chalk, @has_frames) = (choices, false, false)
  @practice_deals += 1
}

pub fn Tab.make_in_practice(edit self, move: Move) {
  claim identical(self, Tab { ..old self, practice: @practice })
  claim (@practice is none) == (old @practice is none)

  if edit @practice is some(practice) { practice.make(move) }
}

// Until the shop moves on, a move does to a practice puzzle just what it would do to a job.
pub proof fn practice_plays_like_a_job(tab: Tab, job: Progress, move: Move, seed: Int) {
  require identical(tab.practice, some(job.round)) and move != :next_job

  claim if after_making(tab, job, move, seed) returns after {
    identical(after.0.practice, some(after.1.round))
  }
}

fn after_making(tab: Tab, job: Progress, move: Move, seed: Int) -> (Tab, Progress) {
  var practiced = copy tab, worked = copy job
  practiced.make_in_practice(move)
  worked.make(move, seed)
  (practiced, worked)
}

pub fn Tab.leave_practice(edit self) {
  claim identical(self, Tab { ..old self, practice: none, has_chalk: false, has_frames: false })

  (@practice, @has_chalk, @has_frames) = (none, false, false)
}

// In practice, chalk ends the search, since it gives the set away.
pub fn Tab.switch_chalk(edit self, is_on: Bool) {
  claim identical(@job, old @job) and (@practice is none) == (old @practice is none)
  claim @has_chalk == (is_on and (@practice is not none or @job.round.phase == :revealed))
  claim if is_on and old @practice is some(before) and before.phase == :searching {
    @round().finding == some(:pointed_out)
  }

  if is_on { @make_in_practice(:give_up) }
  @has_chalk = is_on and (@practice is not none or @job.round.phase == :revealed)
}

pub fn Tab.switch_frames(edit self, is_on: Bool) {
  claim identical(self, Tab { ..old self, has_frames: is_on and @round().phase == :revealed })

  @has_frames = is_on and @round().phase == :revealed
}

// The chalk to draw at this time in the film.
pub fn Tab.chalk_lines(self, seconds: F64) -> List<ChalkLine> {
  claim if @has_chalk { identical(result, chalk.lines(@round().puzzle, seconds)) }
  claim if not @has_chalk { result.is_empty() }
  claim if @practice is none and @job.round.phase != :revealed { result.is_empty() }

  if @has_chalk { chalk.lines(@round().puzzle, seconds) } else { [] }
}
