// What can be wrong with a set, and how its knobs put it right.
//
// Every error is a whole number of grains, so a repair is exact and nothing is ever rounded.
import random { Rng }

pub const pixels_per_grain = 1.0
pub const percent_per_grain = 0.6
pub const degrees_per_grain = 0.4
pub const milliseconds_per_grain = 25.0

// A knob turns further than any fault needs, so its stops don't give the answer away.
pub const knob_travel = 8
pub const most_clicks = 5

// With clicks any coarser than this, the zoom knob could shrink a picture to nothing.
const coarsest_step = 10

// The sizes that faults come in, from glaring to barely there.
pub const sizes: List<Grains> = [40, 30, 20, 16, 12, 8, 6, 4, 3, 2]

pub table Kind | label: Str {
  position     | "Position"
  scale        | "Scale"
  tilt         | "Tilt"
  timing       | "Timing"
}

// The last two columns describe a picture whose error is below zero, and above it.
pub table Knob | label: Str   | kind: Kind | below: Str         | above: Str {
  horizontal   | "Horizontal" | :position  | "too far left"     | "too far right"
  vertical     | "Vertical"   | :position  | "too low"          | "too high"
  zoom         | "Zoom"       | :scale     | "too small"        | "too large"
  tilt         | "Tilt"       | :tilt      | "counterclockwise" | "clockwise"
  timing       | "Timing"     | :timing    | "late"             | "early"
}

pub type Grains = Int where 1 <= it <= 40

// How many clicks clockwise of its center a knob stands.
pub type Dial = Int where -knob_travel <= it <= knob_travel

// One knob is out by some clicks. On this set, a click of any knob is worth `step` grains.
pub data Fault { knob: Knob, clicks: Dial, step: Grains }
  where clicks != 0 and -most_clicks <= clicks <= most_clicks and clicks.abs() * step <= 40

pub fn Fault.size(self) -> Grains { @clicks.abs() * @step }

// The grains by which the picture is out in one respect, while that knob stands at `dial`.
pub fn Fault.error(self, knob: Knob, dial: Dial) -> Int {
  claim (result == 0) == (dial == @cure(knob))

  clicks_out: Int = if knob == @knob { @clicks } else { 0 }
  (clicks_out + dial) * @step
}

// Where a knob has to stand for the picture to be perfect.
pub fn Fault.cure(self, knob: Knob) -> Dial {
  if knob == @knob { -@clicks } else { 0 }
}

// Gives a number of grains in the kind's own unit.
pub fn Kind.amount(self, grains: Int) -> Text {
  count = F64(grains)
  match self {
    :position => "{(count * pixels_per_grain).to_fixed(0)} px"
    :scale => "{(count * percent_per_grain).to_fixed(1)}%"
    :tilt => "{(count * degrees_per_grain).to_fixed(1)}°"
    :timing => "{(count * milliseconds_per_grain).to_fixed(0)} ms"
  }
}

pub fn Knob.describe(self, error: Int) -> Text {
  "{@kind.amount(error.abs())} {if error < 0 { @below } else { @above }}"
}

// Makes a fault of one of the `sizes`, which takes from two to five clicks to cure.
pub fn random_fault(edit rng: Rng, kind: Kind, size: Grains) -> Fault {
  proved require sizes.has(size)
  claim never panics
  claim result.knob.kind == kind and result.size() == size
  claim 2 <= result.clicks.abs() <= 5 and result.step <= coarsest_step
  claim if kind == :timing { result.clicks < 0 }

  knob = rng.choice(Knob.all.filter(knob => knob.kind == kind)) else panic("every kind has a knob")
  counts = [2, 3, 4, 5].filter(count => size % count == 0 and size / count <= coarsest_step)
  count = rng.choice(counts) else panic("{size} grains can't be split into clicks")

  // A set may be late, but is never early.
  sign = if kind == :timing or rng.chance(0.5) { -1 } else { 1 }
  Fault { knob, clicks: sign * count, step: size / count }
}
