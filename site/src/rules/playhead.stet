// Where the film has got to, and how it steps from one picture to another while it's paused.
import /site/src/channels/channel { loop_seconds }
import ./puzzle { Puzzle }

const quarters_per_loop = 96
claim F64(quarters_per_loop) == loop_seconds * 4.0

type Quarter = Int where 0 <= it < quarters_per_loop

pub table Way | sign: Int {
  back        | -1
  on          | 1
}

// Steps are counted in whole quarters of a second from `origin`, where the film last ran to or was
// put. Adding them to the time itself would round it, and a step couldn't be undone exactly.
pub type Playhead { origin: F64, quarters: Quarter = 0 }

pub fn Playhead.new(seconds: F64) -> Playhead { Playhead { origin: seconds } }

// This can be on any lap of the film.
pub fn Playhead.seconds(self) -> F64 { @origin + F64(@quarters) / 4.0 }

// The time within the loop. The last half of a hundredth rounds up to the start of the next lap.
pub fn Playhead.label(self) -> Text {
  rounded = @seconds().floor_mod(loop_seconds).round_to(2)
  "{rounded.floor_mod(loop_seconds).to_fixed(2)} s"
}

// The nearest picture that way that has two witnesses, as every paused picture must.
pub fn Playhead.stepped(self, puzzle: Puzzle, way: Way) -> Playhead {
  for distance in 1..quarters_per_loop {
    quarters = (@quarters + way.sign * distance).floor_mod(quarters_per_loop)
    next = Playhead { ..self, quarters }
    if puzzle.is_clear_at(next.seconds()) { return next }
  }

  self
}
