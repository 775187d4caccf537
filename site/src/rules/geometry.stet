// Points and boxes in the shop window, whose y runs downward. Its units are called pixels, though
// the window is drawn at whatever size fits the screen.

pub const window_width = 1080.0
pub const window_height = 900.0

pub data Point { x: F64 = 0.0, y: F64 = 0.0 }
pub Point is vector

pub fn Point.new(x: F64, y: F64) -> Point { Point { x, y } }

// Angles are in radians, clockwise from the right.
pub fn polar(length: F64, angle: F64) -> Point { Point(angle.cos(), angle.sin()) * length }

pub fn Point.length(self) -> F64 { @along(self).sqrt() }

// How far this goes in a direction, which is given as a point whose length is 1.
pub fn Point.along(self, direction: Point) -> F64 { @x * direction.x + @y * direction.y }

// The direction that's a quarter turn clockwise from this one. Its length is 1.
pub fn Point.normal(self) -> Point { Point(-@y, @x) / @length() }

pub fn Point.turned(self, angle: F64) -> Point {
  (cos, sin) = (angle.cos(), angle.sin())
  Point(@x * cos - @y * sin, @x * sin + @y * cos)
}

pub data Rect { left: F64, top: F64, width: F64, height: F64 }

pub fn Rect.right(self) -> F64 { @left + @width }
pub fn Rect.bottom(self) -> F64 { @top + @height }
pub fn Rect.center(self) -> Point { Point(@left + @width / 2.0, @top + @height / 2.0) }

pub fn Rect.contains(self, point: Point) -> Bool {
  @left <= point.x <= @right() and @top <= point.y <= @bottom()
}

// A margin below zero makes it larger.
pub fn Rect.inset(self, margin: F64) -> Rect {
  Rect {
    left: @left + margin,
    top: @top + margin,
    width: @width - 2.0 * margin,
    height: @height - 2.0 * margin,
  }
}

// The width and the height that the two share. Each is below zero if there's a gap that way.
pub fn Rect.overlap(self, other: Rect) -> (F64, F64) {
  (
    min(@right(), other.right()) - max(@left, other.left),
    min(@bottom(), other.bottom()) - max(@top, other.top),
  )
}

pub data Segment { from: Point, to: Point }

pub fn Segment.at(self, part: F64) -> Point { @from + (@to - @from) * part }

// The part of this that's in a box.
pub fn Segment.within(self, box: Rect) -> Segment? {
  (enters_across, leaves_across) = try parts_between(@from.x, @to.x, box.left, box.right())
  (enters_down, leaves_down) = try parts_between(@from.y, @to.y, box.top, box.bottom())
  (enters, leaves) = (max(enters_across, enters_down), min(leaves_across, leaves_down))
  if enters <= leaves { Segment { from: @at(enters), to: @at(leaves) } } else { none }
}

// The first and last parts of the way from `from` to `to` that lie between two bounds.
fn parts_between(from: F64, to: F64, low: F64, high: F64) -> (F64, F64)? {
  if max(from, to) < low or min(from, to) > high { return none }
  if from == to { return (0.0, 1.0) }
  (a, b) = ((low - from) / (to - from), (high - from) / (to - from))
  (max(min(a, b), 0.0), min(max(a, b), 1.0))
}

// Whether the two come closer to each other than `reach`.
pub fn Segment.is_near(self, other: Segment, reach: F64) -> Bool {
  is_far = min(@from.x, @to.x) > max(other.from.x, other.to.x) + reach
    or max(@from.x, @to.x) < min(other.from.x, other.to.x) - reach
  if is_far { return false }

  (@parts_the_ends_of(other) and other.parts_the_ends_of(self))
    or min(@distance_to(other.from), @distance_to(other.to)) < reach
    or min(other.distance_to(@from), other.distance_to(@to)) < reach
}

// Whether the other's ends are on opposite sides of the line through this one.
fn Segment.parts_the_ends_of(self, other: Segment) -> Bool {
  across = Point(@from.y - @to.y, @to.x - @from.x)
  (other.from - @from).along(across) * (other.to - @from).along(across) < 0.0
}

fn Segment.distance_to(self, point: Point) -> F64 {
  edge = @to - @from
  part = if @from == @to { 0.0 } else { (point - @from).along(edge) / edge.along(edge) }
  (@at(part.clamp(0.0, 1.0)) - point).length()
}
