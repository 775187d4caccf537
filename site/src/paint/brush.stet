// Small helpers over the browser's canvas.
import browser
import math { tau }
import /site/src/rules/geometry { Point, Rect }

pub type Pen = CanvasRenderingContext2D

pub fn trace_box(pen: Pen, box: Rect, radius: F64) {
  pen.begin_path()
  pen.round_rect(box.left, box.top, box.width, box.height, radius)
}

pub fn trace_points(pen: Pen, points: [Point]) {
  pen.begin_path()
  for point in points { pen.line_to(point.x, point.y) }
}

pub fn fill_box(pen: Pen, color: Str, box: Rect, radius: F64 = 0.0) {
  pen.fill_style = color
  trace_box(pen, box, radius)
  pen.fill()
}

// Fills a box with a color that changes from its top to its bottom.
pub fn shade_box(pen: Pen, top: Str, bottom: Str, box: Rect, radius: F64 = 0.0) {
  shading = pen.create_linear_gradient(0, box.top, 0, box.bottom())
  shading.add_color_stop(0, top)
  shading.add_color_stop(1, bottom)
  pen.fill_style = shading
  trace_box(pen, box, radius)
  pen.fill()
}

pub fn stroke_box(pen: Pen, color: Str, box: Rect, radius: F64, width: F64) {
  pen.stroke_style = color
  pen.line_width = width
  trace_box(pen, box, radius)
  pen.stroke()
}

pub fn fill_disc(pen: Pen, color: Str, center: Point, radius: F64) {
  pen.fill_style = color
  pen.begin_path()
  pen.arc(center.x, center.y, radius, 0, tau)
  pen.fill()
}

pub fn line(pen: Pen, color: Str, from: Point, to: Point, width: F64) {
  pen.stroke_style = color
  pen.line_width = width
  pen.line_cap = :round
  trace_points(pen, [from, to])
  pen.stroke()
}
