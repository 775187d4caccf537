// Where the film has got to, and how it steps from one picture to another while it's paused.
import /site/src/channels/channel { loop_seconds }
import ./evidence { witnesses }
import ./puzzle { Puzzle }

const quarters_per_loop = 96
claim F64(quarters_per_loop) == loop_seconds * 4.0

type Quarter = Int where 0 <= it < quarters_per_loop

pub table Way | sign: Int {
  back        | -1
  on          | 1
}

// Steps are counted in whole quarters of a second from `origin`, where the film last ran to or was
// put. Adding them to the time itself would round it, and a step couldn't be undone exactly.
pub type Playhead { origin: F64, quarters: Quarter = 0 }

pub fn Playhead.new(seconds: F64) -> Playhead {
  claim seconds.is_nan() or result.seconds() == seconds

  Playhead { origin: seconds }
}

// This can be on any lap of the film.
pub fn Playhead.seconds(self) -> F64 { @origin + F64(@quarters) / 4.0 }

// The time within the loop. The last half of a hundredth rounds up to the start of the next lap.
pub fn Playhead.label(self) -> Text {
  rounded = @seconds().floor_mod(loop_seconds).round_to(2)
  "{rounded.floor_mod(loop_seconds).to_fixed(2)} s"
}

// The nearest picture that way that has two witnesses, as every paused picture must.
pub fn Playhead.stepped(self, puzzle: Puzzle, way: Way) -> Playhead {
  claim identical(result.origin, @origin)
  claim if @has_two_witnesses(puzzle) { result.has_two_witnesses(puzzle) }

  // It passes over no such picture, and stays put only if there's no other in the whole loop.
  claim every quarters: Quarter {
    if Playhead { ..self, quarters }.has_two_witnesses(puzzle) and quarters != @quarters {
      1 <= @quarters_to(result.quarters, way) <= @quarters_to(quarters, way)
    }
  }

  for distance in 1..quarters_per_loop {
    quarters = (@quarters + way.sign * distance).floor_mod(quarters_per_loop)
    next = Playhead { ..self, quarters }
    if puzzle.is_clear_at(next.seconds()) { return next }
  }

  self
}

spec fn Playhead.has_two_witnesses(self, puzzle: Puzzle) -> Bool {
  witnesses(puzzle.placement(), @seconds()).size >= 2
}

// How many quarters of a second it takes to get there, going that way round the loop.
spec fn Playhead.quarters_to(self, there: Quarter, way: Way) -> Int {
  (if way == :on { there - @quarters } else { @quarters - there }).floor_mod(96)
}

// From any picture that a paused film can show, a step either way is undone by one the other way.
pub proof fn a_step_can_be_taken_back(left: Playhead, puzzle: Puzzle, way: Way, other_way: Way) {
  require left.has_two_witnesses(puzzle) and other_way != way

  claim if left.stepped(puzzle, way) returns there {
    if there.stepped(puzzle, other_way) returns back { identical(back, left) }
  }
}
