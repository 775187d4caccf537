// What one tab has that the others don't: its copy of the job in hand, its practice room, and its
// switches.
import ./chalk { ChalkLine }
import ./practice { Choices, practice_puzzle }
import ./progress { Progress }
import ./round { Move, Round }

pub type Tab {
  pub readonly progress: Progress,
  // This is none while the player is in the shop.
  pub readonly practice: Round? = none,
  pub readonly choices: Choices = Choices {},
  pub readonly practice_deals: Int = 0,
  pub readonly has_chalk: Bool = false,
  // Whether the frames have been put back, after the melt.
  pub readonly are_frames_back: Bool = false,
}
  claim if @practice is some(practice) {
    @choices.are_met_by(practice.puzzle) and (not @has_chalk or practice.phase != :searching)
  } else {
    not @has_chalk or @progress.round.phase == :revealed
  }
  claim if @are_frames_back {
    (if @practice is some(practice) { practice.phase } else { @progress.round.phase }) == :revealed
  }

pub fn Tab.new(take progress: Progress) -> Tab {
  claim identical(result.progress, old progress)
    and result.practice is none
    and result.has_switches_off()

  Tab { progress }
}

spec fn Tab.has_switches_off(self) -> Bool { not @has_chalk and not @are_frames_back }

// The round that's in the window.
pub fn Tab.round(self) -> read Round {
  if @practice is some(practice) { practice } else { @progress.round }
}

// Takes up the job as it now stands, and returns whether that puts a new puzzle in the window.
pub fn Tab.follow(edit self, take now: Progress) -> Bool {
  claim if @practice is none and not (old now).is_same_job(old @progress) { result }
  claim if @practice is not none { not result }
  claim identical(self, Tab {
    ..old self,
    progress: old now,
    has_chalk: old @has_chalk and not result,
    are_frames_back: old @are_frames_back and not result,
  })

  // Starting over can deal the very same job again.
  is_restarted = @progress.round.phase == :revealed and now.round.phase != :revealed
  is_new = @practice is none and (is_restarted or not now.is_same_job(@progress))
  if is_new { (@has_chalk, @are_frames_back) = (false, false) }
  @progress = now
  is_new
}

// Deals a new practice puzzle, in the shop or at any stage of another.
pub fn Tab.deal_practice(edit self, choices: Choices, seed: Int) {
  claim identical(@progress, old @progress) and @choices == choices and @has_switches_off()
  claim identical(@practice, some(Round(practice_puzzle(choices, seed, old @practice_deals))))
  claim @practice_deals == old @practice_deals + 1

  @practice = Round(practice_puzzle(choices, seed, @practice_deals))
  (@choices, @has_chalk, @are_frames_back) = (choices, false, false)
  @practice_deals += 1
}

pub fn Tab.make_in_practice(edit self, move: Move) {
  claim identical(self, Tab { ..old self, practice: @practice })
  claim (@practice is none) == (old @practice is none)

  if edit @practice is some(practice) { practice.make(move) }
}

// Until the shop moves on, a move does to a practice puzzle just what it would do to a job.
pub proof fn practice_plays_like_a_job(tab: Tab, progress: Progress, move: Move, seed: Int) {
  require identical(tab.practice, some(progress.round)) and move != :next_job

  claim if after_making(tab, progress, move, seed) returns after {
    identical(after.0.practice, some(after.1.round))
  }
}

fn after_making(tab: Tab, progress: Progress, move: Move, seed: Int) -> (Tab, Progress) {
  var practiced = copy tab, worked = copy progress
  practiced.make_in_practice(move)
  worked.make(move, seed)
  (practiced, worked)
}

pub fn Tab.leave_practice(edit self) {
  claim identical(self, Tab {
    ..old self,
    practice: none,
    has_chalk: false,
    are_frames_back: false,
  })

  (@practice, @has_chalk, @are_frames_back) = (none, false, false)
}

// In practice, chalk ends the search, since it gives the set away.
pub fn Tab.switch_chalk(edit self, is_on: Bool) {
  claim identical(@progress, old @progress) and (@practice is none) == (old @practice is none)
  claim @has_chalk == (is_on and (@practice is not none or @progress.round.phase == :revealed))
  claim if is_on and old @practice is some(before) and before.phase == :searching {
    @round().finding == some(:pointed_out)
  }

  if is_on { @make_in_practice(:give_up) }
  @has_chalk = is_on and (@practice is not none or @progress.round.phase == :revealed)
}

pub fn Tab.switch_frames(edit self, is_on: Bool) {
  claim identical(self, Tab { ..old self, are_frames_back: is_on and @round().phase == :revealed })

  @are_frames_back = is_on and @round().phase == :revealed
}

// The chalk to draw at this time in the film.
pub fn Tab.chalk_lines(self, seconds: F64) -> List<ChalkLine> {
  claim if @has_chalk { identical(result, chalk.lines(@round().puzzle, seconds)) }
  claim if not @has_chalk { result.is_empty() }
  claim if @practice is none and @progress.round.phase != :revealed { result.is_empty() }

  if @has_chalk { chalk.lines(@round().puzzle, seconds) } else { [] }
}
