// Stacks mismatched televisions into a tower, and says which of them are neighbors.
import random { Rng }
import ./geometry { Rect, window_width }

pub const shelf_top = 826

// Cabinets are neighbors if they face each other across no more than this gap,
const widest_gap = 24.0

// and for at least this distance, so that meeting at a corner doesn't count.
const shortest_border = 40.0

// The frame is `border` thick all round, with more for the controls at one side or along the chin.
pub table Model | border: F64 | side: F64 | chin: F64 {
  console       | 21.0        | 44.0      | 0.0
  portable      | 20.0        | 32.0      | 0.0
  monitor       | 20.0        | 0.0       | 19.0
  bubble        | 24.0        | 0.0       | 9.0
}

pub const finish_count = 3
pub type Finish = Int where 0 <= it < finish_count

pub data Television { cabinet: Rect, model: Model, finish: Finish = 0 }

// A small set has a thinner frame and smaller controls.
pub fn Television.trim_scale(self) -> F64 {
  if @cabinet.height < 170.0 { 0.7 } else { 1.0 }
}

pub fn Television.screen(self) -> Rect {
  scale = @trim_scale()
  inner = @cabinet.inset(@model.border * scale)
  Rect {
    ..inner,
    width: inner.width - @model.side * scale,
    height: inner.height - @model.chin * scale,
  }
}

pub fn are_neighbors(a: Television, b: Television) -> Bool {
  (across, down) = a.cabinet.overlap(b.cabinet)
  -widest_gap <= min(across, down) <= 0.0 and max(across, down) >= shortest_border
}

// A box over each place where two cabinets meet, which reaches from the middle of one to the middle
// of the other. So it takes in their rounded corners, and any gap between them.
pub fn joints(sets: [Television]) -> List<Rect> {
  var found = List<Rect>()
  for i, set in sets {
    for other in sets[..i] {
      (a, b) = (set.cabinet, other.cabinet)
      (across, down) = a.overlap(b)
      (from, to) = (a.center(), b.center())
      if across >= -widest_gap and down > 0.0 {
        (left, top) = (min(from.x, to.x), max(a.top, b.top))
        found.push(Rect { left, top, width: (to.x - from.x).abs(), height: down })
      } else if down >= -widest_gap and across > 0.0 {
        (left, top) = (max(a.left, b.left), min(from.y, to.y))
        found.push(Rect { left, top, width: across, height: (to.y - from.y).abs() })
      }
    }
  }

  found
}

// Builds three tiers, each narrower than the one that it stands on. The sets are in reading order.
pub fn stack(edit rng: Rng) -> List<Television> {
  low = Tier.on(edit rng, shelf_top, rng.between(980, 1010), rng.between(256, 276))
  middle = Tier.on(edit rng, low.top, rng.between(780, 840), rng.between(240, 256))
  high = Tier.on(edit rng, middle.top, rng.between(590, 640), rng.between(190, 206))
  cabinets = high.fill(edit rng, [:tall, :tall, :short])
    + middle.fill(edit rng, [:tall, :tall, :pair])
    + low.fill(edit rng, [:tall, :tall, :pair, :pair])

  // Every model comes in every finish once before any is repeated.
  var looks = List<(Model, Finish)>()
  for model in Model.all {
    for finish in 0..finish_count { looks.push((model, finish)) }
  }

  rng.shuffle(edit looks)
  List.filled_by(cabinets.size, i => {
    (model, finish) = looks[i % looks.size]
    Television { cabinet: cabinets[i], model, finish }
  })
}

type Tier { left: Int, top: Int, width: Int, height: Int }

fn Tier.on(edit rng: Rng, floor: Int, width: Int, height: Int) -> Tier {
  left = (window_width.to_int_clamped() - width) / 2 + rng.between(-20, 20)
  Tier { left, top: floor - height, width, height }
}

// A tier is a row of bays. Each holds one set that fills it, a shorter one, or two in a pile.
table Bay | share: Int {
  tall    | 120
  short   | 88
  pair    | 74
}

fn Tier.fill(self, edit rng: Rng, take bays: List<Bay>) -> List<Rect> {
  rng.shuffle(edit bays)
  shares = bays.map(bay => bay.share + rng.between(0, 14))
  var cabinets = List<Rect>(), left = @left
  for i, bay in bays {
    width = @width * shares[i] / shares.sum()
    cabinets.extend(bay.cabinets(edit rng, rect(left, @top, width, @height)))
    left += width
  }

  cabinets
}

fn Bay.cabinets(self, edit rng: Rng, space: Rect) -> List<Rect> {
  match self {
    :tall => [space]
    :short => [below(space, F64(rng.between(44, 62)))]
    :pair => {
      height = (space.height / 2.0).floor() - F64(rng.between(0, 10))
      (left, right) = (F64(rng.between(0, 8)), F64(rng.between(0, 8)))
      upper = Rect { ..space, left: space.left + left, width: space.width - left - right, height }
      [upper, below(space, height)]
    }
  }
}

fn below(space: Rect, drop: F64) -> Rect {
  Rect { ..space, top: space.top + drop, height: space.height - drop }
}

// Cabinets stand on whole pixels, so those that touch do so exactly.
fn rect(left: Int, top: Int, width: Int, height: Int) -> Rect {
  Rect { left: F64(left), top: F64(top), width: F64(width), height: F64(height) }
}
