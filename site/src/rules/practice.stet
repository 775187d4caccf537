// A puzzle of the player's own choosing, which plays like a job but has no logbook.
import random
import /site/src/channels/channel { Channel }
import ./fault { Kind, sizes }
import ./puzzle { Puzzle, deal }

// A place in the list of sizes, which is the same list for every kind.
pub type Rung = Int where 0 <= it < sizes.size

pub data Choices { kind: Kind = :position, rung: Rung = 0, channel: Channel = :sea }

// Deals a seed's nth practice puzzle. The shop never deals from a number below zero.
pub fn practice_puzzle(choices: Choices, seed: Int, number: Int) -> Puzzle {
  claim choices.are_met_by(result)

  var rng = random.stream(seed, number)
  deal(-1 - rng.below(1 << 40), choices.channel, choices.kind, sizes[choices.rung])
}

pub spec fn Choices.are_met_by(self, puzzle: Puzzle) -> Bool {
  puzzle.channel == @channel
    and puzzle.fault.knob.kind == @kind
    and puzzle.fault.size() == sizes[@rung]
}
