// Points and boxes in the shop window, whose y runs downward. Its units are called pixels, though
// the window is drawn at whatever size fits the screen.

pub const window_width = 1080.0
pub const window_height = 900.0

pub data Point { x: F64 = 0.0, y: F64 = 0.0 }
pub Point is vector

pub fn Point.new(x: F64, y: F64) -> Point { Point { x, y } }

// Angles are in radians, clockwise from the right.
pub fn polar(length: F64, angle: F64) -> Point { Point(angle.cos(), angle.sin()) * length }

pub fn Point.length(self) -> F64 { @along(self).sqrt() }

// How far this goes in a direction, which is given as a point whose length is 1.
pub fn Point.along(self, direction: Point) -> F64 { @x * direction.x + @y * direction.y }

pub fn Point.turned(self, angle: F64) -> Point {
  (cos, sin) = (angle.cos(), angle.sin())
  Point(@x * cos - @y * sin, @x * sin + @y * cos)
}

pub data Rect { left: F64, top: F64, width: F64, height: F64 }

pub fn Rect.right(self) -> F64 { @left + @width }
pub fn Rect.bottom(self) -> F64 { @top + @height }
pub fn Rect.center(self) -> Point { Point(@left + @width / 2.0, @top + @height / 2.0) }

pub fn Rect.contains(self, point: Point) -> Bool {
  @left <= point.x <= @right() and @top <= point.y <= @bottom()
}

// A margin below zero makes it larger.
pub fn Rect.inset(self, margin: F64) -> Rect {
  Rect {
    left: @left + margin,
    top: @top + margin,
    width: @width - 2.0 * margin,
    height: @height - 2.0 * margin,
  }
}

// The width and the height that the two share. Each is below zero if there's a gap that way.
pub fn Rect.overlap(self, other: Rect) -> (F64, F64) {
  (
    min(@right(), other.right()) - max(@left, other.left),
    min(@bottom(), other.bottom()) - max(@top, other.top),
  )
}
