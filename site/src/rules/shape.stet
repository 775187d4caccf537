// A picture is a list of flat shapes, from back to front. The same list is painted and searched
// for evidence, so the search can't count on an outline that isn't drawn.
import ./geometry { Point }

// A color is written 0xRRGGBB.
pub type Color = Int where 0 <= it <= 0xffffff

pub fn red_green_blue(color: Color) -> (Int, Int, Int) {
  (color >> 16, (color >> 8) & 0xff, color & 0xff)
}

// How light a color looks, from 0 to 255.
pub fn brightness(color: Color) -> Int {
  (red, green, blue) = red_green_blue(color)
  (red * 30 + green * 59 + blue * 11) / 100
}

pub type Percent = Int where 0 <= it <= 100

// The outline is closed, so its last point joins its first.
pub data Shape { outline: List<Point>, color: Color, opacity: Percent = 100 }

// A point is inside if a ray from it crosses the outline an odd number of times.
pub fn Shape.covers(self, point: Point) -> Bool {
  var is_inside = false, previous = @outline.size - 1
  for i, to in @outline {
    from = @outline[previous]
    if (from.y > point.y) != (to.y > point.y) {
      x = from.x + (point.y - from.y) / (to.y - from.y) * (to.x - from.x)
      if point.x < x { is_inside = not is_inside }
    }

    previous = i
  }

  is_inside
}

// A shape that covers the same points between these two heights, and is far quicker to ask. It
// leaves out each corner whose two edges lie wholly above them, or wholly below.
pub fn Shape.between(self, top: F64, bottom: F64) -> Shape {
  var outline = List<Point>()
  for i, corner in @outline {
    (before, after) =
      (@outline[(i + @outline.size - 1) % @outline.size], @outline[(i + 1) % @outline.size])
    is_above = corner.y < top and before.y < top and after.y < top
    is_below = corner.y > bottom and before.y > bottom and after.y > bottom
    if not is_above and not is_below { outline.push(corner) }
  }

  Shape { outline, color: @color, opacity: @opacity }
}

// The picture is black where no shape covers it. `without` is the place of a shape to leave out.
pub fn color_at(picture: [Shape], point: Point, without: Int? = none) -> Color {
  var color: Color = 0
  for i, shape in picture {
    if without != some(i) and shape.covers(point) {
      color = blend(color, shape.color, shape.opacity)
    }
  }

  color
}

pub fn blend(under: Color, over: Color, opacity: Percent) -> Color {
  [16, 8, 0].sum(shift => {
    (from, to) = ((under >> shift) & 0xff, (over >> shift) & 0xff)
    ((from * (100 - opacity) + to * opacity + 50) / 100) << shift
  })
}
