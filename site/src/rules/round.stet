// One round: the player picks out the faulty set, turns its knobs, and melts the frames.
import ./fault { Dial, Knob, knob_travel, most_clicks }
import ./logbook { Job }
import ./puzzle { Puzzle }

// After this many wrong picks, the faulty set is pointed out.
pub const most_picks = 3

pub type Phase = searching | tuning | revealed
pub type Finding = first_pick | later_pick | pointed_out

pub type Round {
  pub readonly puzzle: Puzzle,
  pub readonly phase: Phase = :searching,
  // The sets that were picked, and turned out to be sound.
  pub readonly cleared: List<Int> = [],
  pub readonly finding: Finding? = none,
  dials: [Dial; 5] = [0; 5],
}
  claim (@finding is none) == (@phase == :searching)
  claim if @phase == :searching {
    every knob: Knob { @dials[Int(knob)] == 0 }
  }
  claim if @finding == some(:first_pick) { @cleared.is_empty() }

pub fn Round.new(take puzzle: Puzzle) -> Round {
  claim result.phase == :searching

  Round { puzzle }
}

pub fn Round.dial(self, knob: Knob) -> Dial { @dials[Int(knob)] }

// The grains by which a set's picture is out now, in one respect.
pub fn Round.error(self, set: Int, knob: Knob) -> Int {
  if set == @puzzle.culprit { @puzzle.fault.error(knob, @dial(knob)) } else { 0 }
}

pub fn Round.is_faulty(self, set: Int) -> Bool {
  claim result == (any knob: Knob { @error(set, knob) != 0 })

  Knob.all.any(knob => @error(set, knob) != 0)
}

pub fn Round.is_seamless(self) -> Bool {
  claim result == (every set: Int { not @is_faulty(set) })

  not @is_faulty(@puzzle.culprit)
}

pub fn Round.pick(edit self, set: Int) {
  claim identical(@puzzle, old @puzzle)
  claim if old @phase != :searching { identical(self, old self) }
  claim if old @phase == :searching {
    (@finding == some(:first_pick)) == (set == @puzzle.culprit and (old @cleared).is_empty())
  }

  if @phase != :searching or @cleared.has(set) { return }
  if set == @puzzle.culprit {
    @finding = if @cleared.is_empty() { :first_pick } else { :later_pick }
    @phase = :tuning
  } else {
    @cleared.push(set)
    if @cleared.size >= most_picks { @give_up() }
  }
}

pub fn Round.give_up(edit self) {
  if @phase != :searching { return }
  @finding = :pointed_out
  @phase = :tuning
}

// Turns one of the faulty set's knobs clockwise, as far as its stop allows.
pub fn Round.turn(edit self, knob: Knob, clicks: Int) {
  claim identical(@puzzle, old @puzzle) and @phase == old @phase
  claim if @phase != :tuning { identical(self, old self) }
  claim every other: Knob { other == knob or @dial(other) == old @dial(other) }

  if @phase != :tuning { return }
  @dials[Int(knob)] = (@dial(knob) + clicks).clamp(-knob_travel, knob_travel)
}

pub fn Round.center_knobs(edit self) {
  if @phase == :tuning { @dials = [0; 5] }
}

// The same round, with the knobs as the player found them.
pub fn Round.as_found(self) -> Round { Round { ..self, dials: [0; 5] } }

// Ends the round, and returns its line for the logbook. A round can only be ended once.
pub fn Round.melt(edit self) -> Job? {
  claim (result is none) == (old @phase != :tuning) and @phase != :tuning
  claim if result is some(job) {
    job.kind == @puzzle.fault.knob.kind
      and job.size == @puzzle.fault.size()
      and job.was_noticed == (@finding == some(:first_pick))
      and job.was_seamless == @is_seamless()
  }

  if @phase != :tuning { return none }
  @phase = :revealed
  Job {
    kind: @puzzle.fault.knob.kind,
    size: @puzzle.fault.size(),
    was_noticed: @finding == some(:first_pick),
    was_seamless: @is_seamless(),
  }
}

// While the player searches, one set of the heap is faulty. No other set ever is.
pub proof fn exactly_one_set_is_faulty(round: Round) {
  claim 0 <= round.puzzle.culprit < round.puzzle.sets.size
  claim if round.phase == :searching { round.is_faulty(round.puzzle.culprit) }
  claim every set: Int { set == round.puzzle.culprit or not round.is_faulty(set) }
}

// From where the knobs start, a few whole clicks of one knob leave no seam.
pub proof fn whole_clicks_cure_it(start: Round) {
  require start.phase == :tuning and (every knob: Knob { start.dial(knob) == 0 })

  spec fault = start.puzzle.fault
  claim 1 <= fault.clicks.abs() <= most_clicks
  claim after_turning(start, fault.knob, -fault.clicks).is_seamless()
}

// However badly a knob has been turned, whole clicks put it right before it meets its stop.
pub proof fn no_knob_is_beyond_repair(round: Round, knob: Knob) {
  require round.phase == :tuning

  spec clicks = round.puzzle.fault.cure(knob) - round.dial(knob)
  claim after_turning(round, knob, clicks).error(round.puzzle.culprit, knob) == 0
}

spec fn after_turning(round: Round, knob: Knob, clicks: Int) -> Round {
  var after = copy round
  after.turn(knob, clicks)
  after
}
