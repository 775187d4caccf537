// Paints the chalk, over the film and the frames alike.
import browser
import /site/src/rules/chalk { ChalkLine }
import /site/src/rules/geometry { window_width }
import ./brush { Pen, trace_points }

// The window's pixels are tiny on a phone, so a line also has a least width in the page's.
const width = 2.0
const least_page_width = 1.2

// The chalk is pink, since the films have white lines of their own. A dark edge sets it off.
pub fn paint(pen: Pen, lines: [ChalkLine]) {
  if lines.is_empty() { return }
  pink_width = max(width, least_page_width * window_width / F64(pen.canvas.client_width))
  pen.save()
  pen.line_cap = :round
  pen.line_join = :round
  for (color, times) in [("#10081ce0", 2.2), ("#ff5cf4", 1.0)] {
    pen.stroke_style = color
    pen.line_width = pink_width * times
    for line in lines {
      trace_points(pen, line.points)
      pen.stroke()
    }
  }

  pen.restore()
}
