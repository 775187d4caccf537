// One round: the player picks out the faulty set, turns its knobs, and melts the frames.
import ./fault { Dial, Knob, knob_travel }
import ./logbook { Job }
import ./puzzle { Puzzle }

// After this many wrong picks, the faulty set is pointed out.
pub const most_picks = 3

pub type Phase = searching | tuning | revealed
pub type Finding = first_pick | later_pick | pointed_out

// The last two are the shop's, and do nothing to a round.
pub type Move =
  | pick(set: Int)
  | give_up
  | turn(knob: Knob, clicks: Int)
  | center_knobs
  | ask_for_hint
  | melt
  | close_shop
  | next_job

pub type Round {
  pub readonly puzzle: Puzzle,
  pub readonly phase: Phase = :searching,
  // The sets that were picked, and turned out to be sound.
  pub readonly cleared: List<Int> = [],
  pub readonly finding: Finding? = none,
  pub readonly has_hint: Bool = false,
  dials: [Dial; 5] = [0; 5],
}
  claim (@finding is none) == (@phase == :searching)
  claim if @phase == :searching {
    every knob: Knob { @dials[Int(knob)] == 0 }
  }
  claim if @has_hint { @phase != :searching }
  claim if @finding == some(:first_pick) { @cleared.is_empty() }
  // The faulty set never gets a sticker, and the search never outlasts the third wrong pick.
  claim not @cleared.has(@puzzle.culprit)
  claim if @phase == :searching { @cleared.size < 3 }
  claim if @finding == some(:later_pick) { 1 <= @cleared.size < 3 }
  claim @cleared.size <= 3
  claim every later in 0..@cleared.size {
    every earlier in 0..later { @cleared[earlier] != @cleared[later] }
  }

// What the player has done to a puzzle. This is saved, so it may come back saying anything.
pub data Work { cleared: List<Int>, finding: Finding?, dials: [Dial; 5], is_melted: Bool }

// A job is begun by its first pick, or by asking to be shown.
pub fn Work.is_begun(self) -> Bool { not @cleared.is_empty() or @finding is not none }

// Whether a player could have done this to the puzzle.
spec fn Work.is_real(self, puzzle: Puzzle) -> Bool {
  (every i, set in @cleared {
    puzzle.has_set(set)
      and set != puzzle.culprit
      and (every before in 0..i { @cleared[before] != set })
  })
    and match @finding {
      none => @cleared.size < 3 and not @is_melted and (every knob: Knob { @dials[Int(knob)] == 0 })
      some(:first_pick) => @cleared.is_empty()
      some(:later_pick) => 1 <= @cleared.size < 3
      some(:pointed_out) => @cleared.size <= 3
    }
}

pub fn Round.new(take puzzle: Puzzle) -> Round {
  claim result.phase == :searching and result.cleared.is_empty() and not result.has_hint
  claim identical(result.puzzle, old puzzle)

  Round { puzzle }
}

pub fn Round.work(self) -> Work {
  Work { cleared: @cleared, finding: @finding, dials: @dials, is_melted: @phase == :revealed }
}

// Plays the work again on a fresh round. If that doesn't lead to the same work, no player did it.
pub fn Round.resume(take puzzle: Puzzle, work: Work, has_hint: Bool = false) -> Round? {
  spec is_real = work.is_real(old puzzle) and (not has_hint or work.finding is not none)
  claim (result is not none) == is_real
  claim if result is some(round) {
    identical(round.puzzle, old puzzle) and round.work() == work and round.has_hint == has_hint
  }

  claim if result is some(round) {
    every set in round.cleared { round.puzzle.has_set(set) }
  }

  if not work.cleared.all(set => puzzle.has_set(set)) { return none }
  var round = Round(puzzle)
  for i, set in work.cleared {
    invariant if is_real {
      round.cleared == work.cleared[..i]
        and round.has_centered_knobs()
        and round.finding == (if i == 3 { some(Finding.pointed_out) } else { none })
    }

    invariant round.phase != :revealed and not round.has_hint

    round.pick(set)
  }

  match work.finding {
    some(:first_pick) | some(:later_pick) => round.pick(round.puzzle.culprit)
    some(:pointed_out) => round.give_up()
    none => {}
  }

  for knob in Knob.all { round.turn(knob, work.dials[Int(knob)]) }
  if has_hint { round.ask_for_hint() }
  if work.is_melted { round.melt() }
  if round.work() == work and round.has_hint == has_hint { round } else { none }
}

pub fn Round.dial(self, knob: Knob) -> Dial { @dials[Int(knob)] }

spec fn Round.has_centered_knobs(self) -> Bool {
  every knob: Knob { @dial(knob) == 0 }
}

// The grains by which a set's picture is out now, in one respect.
pub fn Round.error(self, set: Int, knob: Knob) -> Int {
  spec fault = @puzzle.fault
  spec clicks_out = @dial(knob) + (if knob == fault.knob { fault.clicks } else { 0 })
  claim result == (if set == @puzzle.culprit { clicks_out * fault.step } else { 0 })

  if set == @puzzle.culprit { @puzzle.fault.error(knob, @dial(knob)) } else { 0 }
}

pub fn Round.is_faulty(self, set: Int) -> Bool {
  claim result == (any knob: Knob { @error(set, knob) != 0 })

  Knob.all.any(knob => @error(set, knob) != 0)
}

pub fn Round.is_seamless(self) -> Bool {
  claim result == (every set: Int { not @is_faulty(set) })

  not @is_faulty(@puzzle.culprit)
}

// Jobs and practice are both played through this. A move that doesn't suit the stage does nothing.
pub fn Round.make(edit self, move: Move) {
  claim identical(@puzzle, old @puzzle)

  match move {
    :pick(set) => if @puzzle.has_set(set) { @pick(set) }
    :give_up => @give_up()
    :turn(knob, clicks) => @turn(knob, clicks)
    :center_knobs => @center_knobs()
    :ask_for_hint => @ask_for_hint()
    :melt => @melt()
    :close_shop | :next_job => {}
  }
}

fn Round.pick(edit self, set: Int) {
  claim identical(@puzzle, old @puzzle)
  claim if old @phase != :searching or (old @cleared).has(set) { identical(self, old self) }
  claim if old @phase == :searching {
    (@finding == some(:first_pick)) == (set == @puzzle.culprit and (old @cleared).is_empty())
  }

  claim if old @phase == :searching {
    @has_centered_knobs()
      and @phase
        == (if set == @puzzle.culprit or @cleared.size == 3 { :tuning } else { :searching })
  }

  // A wrong pick is remembered, or the next could pass for the first.
  claim if old @phase == :searching and not (old @cleared).has(set) {
    @cleared == (if set == @puzzle.culprit { old @cleared } else { old @cleared + [set] })
  }

  if @phase != :searching or @cleared.has(set) { return }
  if set == @puzzle.culprit {
    @finding = if @cleared.is_empty() { :first_pick } else { :later_pick }
    @phase = :tuning
  } else {
    @cleared.push(set)
    if @cleared.size >= most_picks { (@finding, @phase) = (:pointed_out, :tuning) }
  }
}

fn Round.give_up(edit self) {
  claim identical(@puzzle, old @puzzle) and @cleared == old @cleared
  claim if old @phase != :searching { identical(self, old self) }
  claim if old @phase == :searching {
    @phase == :tuning and @finding == some(:pointed_out) and @has_centered_knobs()
  }

  if @phase != :searching { return }
  @finding = :pointed_out
  @phase = :tuning
}

// Turns one of the faulty set's knobs clockwise, as far as its stop allows.
fn Round.turn(edit self, knob: Knob, clicks: Int) {
  claim identical(self, Round { ..old self, dials: @dials })
  claim if @phase != :tuning { identical(self, old self) }
  claim if @phase == :tuning { @dial(knob) == max(-8, min(old @dial(knob) + clicks, 8)) }
  claim every other: Knob { other == knob or @dial(other) == old @dial(other) }

  if @phase != :tuning { return }
  @dials[Int(knob)] = (@dial(knob) + clicks).clamp(-knob_travel, knob_travel)
}

fn Round.center_knobs(edit self) {
  claim identical(self, Round { ..old self, dials: @dials })
  claim if @phase == :tuning { @has_centered_knobs() } else { identical(self, old self) }

  if @phase == :tuning { @dials = [0; 5] }
}

fn Round.ask_for_hint(edit self) {
  claim identical(self, Round { ..old self, has_hint: old @has_hint or @phase == :tuning })

  if @phase == :tuning { @has_hint = true }
}

// The same round, with the knobs as the player found them.
pub fn Round.as_found(self) -> Round {
  claim identical(result, Round { ..self, dials: result.dials }) and result.has_centered_knobs()

  Round { ..self, dials: [0; 5] }
}

// Ends the round, if its set has been found.
fn Round.melt(edit self) {
  claim identical(self, Round {
    ..old self,
    phase: if old @phase == :tuning { :revealed } else { old @phase },
  })

  if @phase == :tuning { @phase = :revealed }
}

// The round's line for the logbook, once it has ended.
pub fn Round.line(self) -> Job? {
  claim (result is none) == (@phase != :revealed)
  claim if result is some(job) {
    job.kind == @puzzle.fault.knob.kind
      and job.size == @puzzle.fault.size()
      and job.was_noticed == (@finding == some(:first_pick))
      and job.was_seamless == @is_seamless()
  }

  if @phase != :revealed { return none }
  Job {
    kind: @puzzle.fault.knob.kind,
    size: @puzzle.fault.size(),
    was_noticed: @finding == some(:first_pick),
    was_seamless: @is_seamless(),
  }
}

// While the player searches, one set of the heap is faulty. No other set ever is.
pub proof fn exactly_one_set_is_faulty(round: Round) {
  claim 0 <= round.puzzle.culprit < round.puzzle.sets.size
  claim if round.phase == :searching { round.is_faulty(round.puzzle.culprit) }
  claim every set: Int { set == round.puzzle.culprit or not round.is_faulty(set) }
}

// From where the knobs start, a few whole clicks of one knob leave no seam.
pub proof fn whole_clicks_cure_it(start: Round) {
  require start.phase == :tuning and start.has_centered_knobs()

  spec fault = start.puzzle.fault
  claim 1 <= fault.clicks.abs() <= 5
  claim after_turning(start, fault.knob, -fault.clicks).is_seamless()
}

// Both ways of ending the search hand over a round that those clicks cure.
pub proof fn every_search_ends_in_a_cure(round: Round, set: Int) {
  require round.phase == :searching

  spec fault = round.puzzle.fault
  spec picked = after_picking(round, set)
  claim if picked.phase != :searching {
    after_turning(picked, fault.knob, -fault.clicks).is_seamless()
  }

  claim after_turning(after_giving_up(round), fault.knob, -fault.clicks).is_seamless()
}

// A seam can't be hidden by turning some other knob, or by stopping a click short.
pub proof fn only_the_cure_is_seamless(round: Round) {
  spec fault = round.puzzle.fault
  claim round.is_seamless() == (every knob: Knob {
    round.dial(knob) == (if knob == fault.knob { -fault.clicks } else { 0 })
  })
}

// The size on the scorecard is how far out the picture really was, while the player searched.
pub proof fn the_size_is_what_was_shown(round: Round, knob: Knob) {
  require round.phase == :searching

  spec fault = round.puzzle.fault
  claim round.error(round.puzzle.culprit, knob).abs()
    == (if knob == fault.knob { fault.size() } else { 0 })
}

// However badly a knob has been turned, whole clicks put it right before it meets its stop.
pub proof fn no_knob_is_beyond_repair(round: Round, knob: Knob) {
  require round.phase == :tuning

  spec clicks = round.puzzle.fault.cure(knob) - round.dial(knob)
  claim after_turning(round, knob, clicks).error(round.puzzle.culprit, knob) == 0
}

spec fn after_turning(round: Round, knob: Knob, clicks: Int) -> Round {
  var after = copy round
  after.turn(knob, clicks)
  after
}

spec fn after_picking(round: Round, set: Int) -> Round {
  var after = copy round
  after.pick(set)
  after
}

spec fn after_giving_up(round: Round) -> Round {
  var after = copy round
  after.give_up()
  after
}
