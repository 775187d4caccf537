test "the front shape's color shows, and a notch lets the one behind show through" {
  back = Shape { outline: [Point(0, 0), Point(40, 0), Point(0, 40)], color: 0x112233 }
  notched = [Point(0, 0), Point(5, 8), Point(10, 0), Point(10, 10), Point(0, 10)]
  picture = [back, Shape { outline: notched, color: 0xffffff }]
  expect color_at(picture, Point(5, 9)) == 0xffffff
  expect color_at(picture, Point(5, 2)) == 0x112233
  expect color_at(picture, Point(30, 30)) == 0
}

expect red_green_blue(0x102030) == (16, 32, 48)
expect brightness(0xffffff) == 255 and brightness(0x0000ff) < brightness(0x00ff00)

test "a translucent shape tints what's behind it" {
  outline = [Point(0, 0), Point(40, 0), Point(0, 40)]
  picture = [Shape { outline, color: 0x0040c8 }, Shape { outline, color: 0xc84000, opacity: 25 }]
  expect color_at(picture, Point(5, 5)) == 0x324096
}

test "a shape that's cut down to a band covers the same points in it" (corners: List<(u8, u8)>) {
  shape = Shape { color: 0, outline: corners.map(((x, y)) => Point(F64(x), F64(y))) }
  cut = shape.between(100, 140)
  for x in 0..26 {
    for y in [100.0, 120.5, 140.0] {
      expect cut.covers(Point(F64(x * 10), y)) == shape.covers(Point(F64(x * 10), y))
    }
  }
}

test "a stretch of outline may end at a cut, but not take any of it, on this lap or the next" {
  shape = Shape { color: 0, outline: List.filled(8, Point {}), cuts: [3, 7] }
  expect shape.is_uncut(0, 3) and shape.is_uncut(4, 7) and shape.is_uncut(8, 9)
  for (from, to) in [(2.0, 3.1), (3.9, 5.0), (2.5, 4.5), (3.4, 3.6), (-0.1, 1.0), (9.0, 11.5)] {
    expect not shape.is_uncut(from, to)
  }
}
