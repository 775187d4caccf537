// The seed that puzzles are dealt from. An address such as /?seed=7 deals the same puzzle whenever
// the logbook is the same.
import router

pub fn asked_seed() -> Int? { router.query("seed")?.to_int() }

pub fn seed() -> Int { asked_seed() else Random.below(1 << 40) }
