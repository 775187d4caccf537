// The drawing kit that the channels share.
//
// A channel is drawn from `turn`, an angle that goes once round as its film plays through. Whatever
// moves by a whole multiple of that is back in its place when the film starts again.
import math { pi, tau }
import /site/src/rules/geometry { Point, polar, window_height, window_width }
import /site/src/rules/shape { Color, Percent, Shape }

// A picture goes this far past the window, since a badly tuned set looks out there.
const margin = 240.0
const far_right = window_width + margin
const far_down = window_height + margin

pub data Sketch { shapes: List<Shape> = [] }

pub fn Sketch.fill(edit self, color: Color, take outline: List<Point>) {
  @shapes.push(Shape { outline, color })
}

pub fn Sketch.polygon(edit self, color: Color, corners: [(F64, F64)]) {
  @fill(color, corners.map(((x, y)) => Point(x, y)))
}

// A polygon whose corners are rounded off. A corner that's given twice stays sharp.
pub fn Sketch.blob(edit self, color: Color, corners: [(F64, F64)]) {
  var outline = corners.map(((x, y)) => Point(x, y))
  for _ in 0..3 { outline = cut_corners(outline) }
  @fill(color, outline)
}

fn cut_corners(outline: [Point]) -> List<Point> {
  List.filled_by(outline.size * 2, i => {
    (from, to) = (outline[i / 2], outline[(i / 2 + 1) % outline.size])
    from + (to - from) * (if i % 2 == 0 { 0.25 } else { 0.75 })
  })
}

pub fn Sketch.backdrop(edit self, color: Color) {
  @polygon(color, [
    (-margin, -margin),
    (far_right, -margin),
    (far_right, far_down),
    (-margin, far_down),
  ])
}

// A shape whose distance from its center depends on the angle.
pub fn Sketch.radial(
  edit self,
  color: Color,
  center: Point,
  corners: Size,
  radius: fn(F64) -> F64,
) {
  @fill(color, List.filled_by(corners, i => {
    angle = tau * F64(i) / F64(corners)
    center + polar(radius(angle), angle)
  }))
}

pub fn Sketch.disc(edit self, color: Color, center: Point, radius: F64, corners: Size = 48) {
  @radial(color, center, corners, _ => radius)
}

// The outline goes round the outside, and then back round the inside.
pub fn Sketch.ring(edit self, color: Color, center: Point, inner: F64, outer: F64) {
  @arc(color, center, inner, outer, 0, tau)
}

// A part of a ring, whose ends are to be hidden by the rest.
pub fn Sketch.arc(
  edit self,
  color: Color,
  center: Point,
  inner: F64,
  outer: F64,
  from: F64,
  to: F64,
) {
  steps = 96
  spokes = List.filled_by(steps + 1, i => polar(1, from + (to - from) * F64(i) / F64(steps)))
  outside = spokes.map(spoke => center + spoke * outer)
  outline = outside + spokes.reversed().map(spoke => center + spoke * inner)
  @shapes.push(Shape { outline, color, cuts: [steps, 2 * steps + 1] })
}

// Rings that spread from a point, and move out by one place as `progress` goes up by 1.
pub fn Sketch.ripples(edit self, color: Color, center: Point, spacing: F64, progress: F64) {
  farthest = Point(max(center.x, window_width - center.x), max(center.y, window_height - center.y))
  count = (farthest.length() / spacing).ceil() + 1.0
  for i in 0..count.to_int_clamped() {
    outer = (F64(i) + progress).floor_mod(count) * spacing
    @ring(color, center, max(outer - spacing / 2.0, 0.0), outer)
  }
}

pub fn Sketch.bar(edit self, color: Color, from: Point, to: Point, width: F64) {
  side = (to - from).turned(pi / 2.0) * (width / 2.0 / (to - from).length())
  @fill(color, [from + side, to + side, to - side, from - side])
}

// A wedge that opens by `spread` on each side of `angle`, and reaches right across the window.
pub fn Sketch.beam(edit self, color: Color, source: Point, angle: F64, spread: F64) {
  @fill(color, [
    source,
    source + polar(1500.0, angle - spread),
    source + polar(1500.0, angle + spread),
  ])
}

pub fn Sketch.sunburst(edit self, color: Color, center: Point, rays: Int, angle: F64) {
  pitch = tau / F64(rays)
  for ray in 0..rays { @beam(color, center, angle + pitch * F64(ray), pitch / 4.0) }
}

// Twinkling stars, which the golden angle scatters evenly.
pub fn Sketch.stars(edit self, turn: F64) {
  middle = Point(window_width, window_height) / 2.0
  for i in 1..=50 {
    n = F64(i)
    size = 5.0 + 2.0 * (turn * 8.0 + n).sin()
    @radial(
      0xfff4d6,
      middle + polar(95.0 * n.sqrt(), n * 2.4),
      8,
      at => size * (1.0 + 0.55 * (at * 4.0).cos()),
    )
  }
}

// Fills everything below a curve, which gives a y for each x.
pub fn Sketch.ground(edit self, color: Color, curve: fn(F64) -> F64) {
  steps = 156
  var outline = List.filled_by(steps + 1, i => {
    x = -margin + (far_right + margin) * F64(i) / F64(steps)
    Point(x, curve(x))
  })

  outline.extend([Point(far_right, far_down), Point(-margin, far_down)])
  @fill(color, outline)
}

// Adds a figure that was drawn round the origin.
pub fn Sketch.place(edit self, figure: Sketch, at: Point, scale: F64 = 1.0, angle: F64 = 0.0) {
  (right, down) = (polar(scale, angle), polar(scale, angle + pi / 2.0))
  for shape in figure.shapes {
    outline = shape.outline.map(point => at + right * point.x + down * point.y)
    @shapes.push(Shape { outline, color: shape.color, opacity: shape.opacity, cuts: shape.cuts })
  }
}

// Adds what `draw` sketches as light, which lets the picture show through.
pub fn Sketch.glow(edit self, opacity: Percent, draw: fn(edit Sketch)) {
  var light = Sketch {}
  draw(edit light)
  for shape in take light.shapes { @shapes.push(Shape { ..shape, opacity }) }
}

// The x of something that crosses the picture once a turn, and jumps back out of sight.
pub fn drift(turn: F64, start: F64) -> F64 {
  lap = far_right + margin
  (start + margin + lap * turn / tau).floor_mod(lap) - margin
}
