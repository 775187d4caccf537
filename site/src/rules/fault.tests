test "each click takes one step off the error, and a click too many overshoots" {
  fault = Fault { knob: :tilt, clicks: 3, step: 4 }
  expect fault.size() == 12
  expect fault.error(:tilt, 0) == 12
  expect fault.error(:tilt, -2) == 4
  expect fault.error(:tilt, -3) == 0
  expect fault.error(:tilt, -4) == -4
}

test "turning a knob that was right adds an error of its own" {
  fault = Fault { knob: :horizontal, clicks: -2, step: 5 }
  expect fault.error(:vertical, 0) == 0
  expect fault.error(:vertical, 2) == 10
}

test "an error is described in its own unit, with its direction" {
  expect Knob.horizontal.describe(-12) == "12 px too far left"
  expect Knob.vertical.describe(3) == "3 px too high"
  expect Knob.zoom.describe(8) == "4.8% too large"
  expect Knob.tilt.describe(-30) == "12.0° counterclockwise"
  expect Knob.timing.describe(-16) == "400 ms late"
}

test "a random fault has the kind and the size that were asked for" (seed: Int, kind: Kind) {
  var rng = random.new(seed)
  for size in sizes {
    fault = random_fault(edit rng, kind, size)
    expect fault.knob.kind == kind and fault.size() == size and fault.clicks.abs() >= 2
    if kind == :timing { expect fault.clicks < 0 }
  }
}
