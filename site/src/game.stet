// The state of the game, and all that the player can do to it.
import router
import ./rules/fault { Knob }
import ./rules/puzzle
import ./rules/round { Round }

// An address such as /?seed=7 deals the same puzzles every time.
var seed = router.query("seed")?.to_int() else Random.below(1 << 40)

pub var round = Round(puzzle.deal(@seed, :sea, :position, 30))

pub fn pick(set: Int) { @round.pick(set) }

pub fn give_up() { @round.give_up() }

pub fn turn(knob: Knob, clicks: Int) { @round.turn(knob, clicks) }

pub fn center_knobs() { @round.center_knobs() }
