// The state of the game, and all that the player can do to it.
import ./rules/puzzle
import ./rules/round { Round }

pub var round = Round(puzzle.deal(Random.below(1 << 40), :sea, :position, 30))
