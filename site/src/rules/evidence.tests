fn set_at(left: F64) -> Television {
  Television { cabinet: Rect { left, top: 0, width: 200, height: 200 }, model: :monitor }
}

const row = [set_at(0), set_at(200), set_at(400)]

fn slab(color: Int, left: F64, right: F64, top: F64) -> Shape {
  Shape {
    color,
    outline: [Point(left, top), Point(right, top), Point(right, 300), Point(left, 300)],
  }
}

// A white horizon that rises by 50 pixels a second, from the left edge to `right`.
fn rising_horizon(right: F64 = 650.0, in_front: List<Shape> = []) -> Glimpse {
  Glimpse {
    now: [slab(0xffffff, -50, right, 100)] + in_front,
    soon: [slab(0xffffff, -50, right, 99)] + in_front,
  }
}

test "a moving outline joins a set to each neighbor that it reaches" {
  expect rising_horizon().witnesses(row, 1, :vertical) == Set.of([0, 2])
  expect rising_horizon().witnesses(row, 0, :vertical) == Set.of([1])
  expect rising_horizon(right: 390).witnesses(row, 1, :vertical) == Set.of([0])
}

test "an outline that stands still, or slides along itself, is no evidence" {
  slide = each(0.0, 5.0)
  glimpse = Glimpse {
    now: [slab(0xffffff, -50, 650, 100)],
    soon: [slab(0xffffff, -50.0 + slide, 650.0 + slide, 100)],
  }

  expect glimpse.witnesses(row, 1, :vertical).is_empty()
}

test "an outline that's covered on either screen is no evidence" {
  expect rising_horizon(in_front: [slab(0xff0000, 400, 650, -50)]).witnesses(row, 1, :vertical)
    == Set.of([0])
  expect rising_horizon(in_front: [slab(0xff0000, 200, 400, -50)])
    .witnesses(row, 1, :vertical)
    .is_empty()
}

test "an outline that's too faint is no evidence" {
  glimpse = Glimpse { now: [slab(0x0a0a0a, -50, 650, 100)], soon: [slab(0x0a0a0a, -50, 650, 99)] }
  expect glimpse.witnesses(row, 1, :vertical).is_empty()
}

test "a horizon shows up a tilt or a delay, but not a sideways shift" {
  expect rising_horizon().witnesses(row, 1, :tilt).size == 2
  expect rising_horizon().witnesses(row, 1, :timing).size == 2
  expect rising_horizon().witnesses(row, 1, :horizontal).is_empty()
}

test "a set that stands apart is no witness" {
  apart = [set_at(0), set_at(200), set_at(440)]
  expect rising_horizon().witnesses(apart, 1, :vertical) == Set.of([0])
}
