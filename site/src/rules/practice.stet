// A puzzle of the player's own choosing, which plays like a job but has no logbook.
import random
import /site/src/channels/channel { Channel }
import ./fault { Kind, sizes }
import ./progress { Move, Progress }
import ./puzzle { deal }
import ./round { Round }

// A place in the list of sizes, which is the same list for every kind.
pub type Rung = Int where 0 <= it < sizes.size

pub data Choices { kind: Kind = :position, rung: Rung = 0, channel: Channel = :sea }

pub type Practice { pub readonly round: Round, pub readonly has_hint: Bool = false }

// Deals a seed's nth practice puzzle. The shop never deals from a number below zero.
pub fn Practice.new(choices: Choices, seed: Int, number: Int) -> Practice {
  claim result.is_of(choices)
  claim result.round.phase == :searching and result.round.cleared.is_empty() and not result.has_hint

  var rng = random.stream(seed, number)
  puzzle = deal(-1 - rng.below(1 << 40), choices.channel, choices.kind, sizes[choices.rung])
  Practice { round: Round(puzzle) }
}

pub spec fn Practice.is_of(self, choices: Choices) -> Bool {
  @round.puzzle.channel == choices.channel
    and @round.puzzle.fault.knob.kind == choices.kind
    and @round.puzzle.fault.size() == sizes[choices.rung]
}

pub fn Practice.make(edit self, move: Move) {
  claim identical(@round.puzzle, old @round.puzzle)

  match move {
    :pick(set) => if @round.puzzle.has_set(set) { @round.pick(set) }
    :give_up => @round.give_up()
    :turn(knob, clicks) => @round.turn(knob, clicks)
    :center_knobs => @round.center_knobs()
    :ask_for_hint => if @round.phase == :tuning { @has_hint = true }
    :melt => @round.melt()
    :close_shop | :next_job => {}
  }
}

// Until the shop moves on, a move does to a practice puzzle just what it would do to a job.
pub proof fn practice_plays_like_a_job(practice: Practice, job: Progress, move: Move) {
  require identical(practice.round, job.round) and practice.has_hint == job.has_hint
  require move != :next_job

  claim if after_making(practice, job, move) is some((practiced, worked)) {
    identical(practiced.round, worked.round) and practiced.has_hint == worked.has_hint
  }
}

fn after_making(practice: Practice, job: Progress, move: Move) -> (Practice, Progress)? {
  var practiced = copy practice, worked = copy job
  practiced.make(move)
  worked.make(move, 0)
  (practiced, worked)
}
