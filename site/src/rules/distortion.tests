fn out_by_ten(knob: Knob) -> Distortion {
  Distortion(other => if other == knob { 10.0 } else { 0.0 })
}

fn lands_at(knob: Knob, x: F64, y: F64) -> Bool {
  (out_by_ten(knob).apply(Point(300, 200), Point(200, 200)) - Point(x, y)).length() < 0.01
}

test "an error above zero moves the picture right or up, enlarges it, or turns it clockwise" {
  expect lands_at(:horizontal, 310, 200)
  expect lands_at(:vertical, 300, 190)
  expect lands_at(:zoom, 306, 200)
  expect lands_at(:tilt, 299.76, 206.98)
}

expect out_by_ten(:timing) == Distortion { lead: 0.25 }

// The painter skips a set whose Distortion is the plain one. The worst error is a fault of 40
// grains, with eight clicks of 10 on top.
test "only an error of 0 leaves the picture alone, and no error shrinks it to nothing" {
  knob = each(Knob.all)
  for error in -120..=120 {
    distortion = Distortion(other => if other == knob { F64(error) } else { 0.0 })
    expect (distortion == Distortion {}) == (error == 0) and distortion.scale > 0.25
  }
}

test "undoing a distortion gives the point back" (x: u8, y: u8, grains: [i8; 5]) {
  (point, center) = (Point(F64(x), F64(y)), Point(90, 70))
  distortion = Distortion(knob => F64(grains[Int(knob)]))
  expect (distortion.undo(distortion.apply(point, center), center) - point).length() < 0.000001
}
