// A picture is a list of flat shapes, from back to front. The same list is painted and searched
// for evidence, so the search can't count on an outline that isn't drawn.
import ./geometry { Point, Segment }

// A color is written 0xRRGGBB.
pub type Color = Int where 0 <= it <= 0xffffff

pub fn red_green_blue(color: Color) -> (Int, Int, Int) {
  (color >> 16, (color >> 8) & 0xff, color & 0xff)
}

// How light a color looks, from 0 to 255.
pub fn brightness(color: Color) -> Int {
  (red, green, blue) = red_green_blue(color)
  (red * 30 + green * 59 + blue * 11) / 100
}

pub type Percent = Int where 0 <= it <= 100

// The outline is closed, so its last point joins its first. A ring's has to cut through the ring to
// get from its outside to its inside, and nothing shows there. `cuts` has the first corner of each
// such edge.
pub data Shape { outline: List<Point>, color: Color, opacity: Percent = 100, cuts: List<Size> = [] }

// Whether the outline takes no cut between two places, which may be up to a lap out either way.
pub fn Shape.is_uncut(self, from: F64, to: F64) -> Bool {
  lap = @outline.size
  @cuts.all(cut => {
    [cut - lap, cut, cut + lap].all(at => to <= F64(at) or F64(at) < from.floor())
  })
}

pub proof fn uncut_stretches_join(shape: Shape, from: F64, middle: F64, to: F64) {
  claim if shape.is_uncut(from, middle) and shape.is_uncut(middle, to) { shape.is_uncut(from, to) }
}

// A point is inside if a ray from it crosses the outline an odd number of times.
pub fn Shape.covers(self, point: Point) -> Bool {
  var is_inside = false, previous = @outline.size - 1
  for i, to in @outline {
    from = @outline[previous]
    if (from.y > point.y) != (to.y > point.y) {
      x = from.x + (point.y - from.y) / (to.y - from.y) * (to.x - from.x)
      if point.x < x { is_inside = not is_inside }
    }

    previous = i
  }

  is_inside
}

// Whether any of the outline is closer to this segment than `reach`.
pub fn Shape.comes_near(self, segment: Segment, reach: F64) -> Bool {
  for i, from in @outline {
    edge = Segment { from, to: @outline[(i + 1) % @outline.size] }
    if edge.is_near(segment, reach) { return true }
  }

  false
}

// A shape that covers the same points between these two heights, and is far quicker to ask. It
// leaves out each corner whose two edges lie wholly above them, or wholly below.
pub fn Shape.between(self, top: F64, bottom: F64) -> Shape {
  var outline = List<Point>()
  for i, corner in @outline {
    (before, after) =
      (@outline[(i + @outline.size - 1) % @outline.size], @outline[(i + 1) % @outline.size])
    is_above = corner.y < top and before.y < top and after.y < top
    is_below = corner.y > bottom and before.y > bottom and after.y > bottom
    if not is_above and not is_below { outline.push(corner) }
  }

  Shape { outline, color: @color, opacity: @opacity }
}

// The picture is black where no shape covers it. `without` is the place of a shape to leave out.
pub fn color_at(picture: [Shape], point: Point, without: Int? = none) -> Color {
  var color: Color = 0
  for i, shape in picture {
    if without != some(i) and shape.covers(point) {
      color = blend(color, shape.color, shape.opacity)
    }
  }

  color
}

pub fn blend(under: Color, over: Color, opacity: Percent) -> Color {
  [16, 8, 0].sum(shift => {
    (from, to) = ((under >> shift) & 0xff, (over >> shift) & 0xff)
    ((from * (100 - opacity) + to * opacity + 50) / 100) << shift
  })
}

// The part of an outline between two places, with every corner on the way. A place counts the
// corners before it, and the part of an edge.
pub fn stretch(outline: [Point], from: F64, to: F64) -> List<Point> {
  var points: List<Point> = [point_at(outline, from)], place = from.floor() + 1.0
  while place < to {
    points.push(corner(outline, place))
    place += 1.0
  }

  points.push(point_at(outline, to))
  points
}

pub fn point_at(outline: [Point], place: F64) -> Point {
  from = corner(outline, place)
  from + (corner(outline, place.floor() + 1.0) - from) * (place - place.floor())
}

// The last corner at or before a place. An outline is closed, so places go round and round.
pub fn corner(outline: [Point], place: F64) -> Point {
  outline[place.floor().to_int_clamped().floor_mod(outline.size)]
}
