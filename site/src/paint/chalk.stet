// Paints the chalk, over the film and the frames alike.
import browser
import /site/src/channels/channel { Channel }
import /site/src/rules/chalk { ChalkLine }
import /site/src/rules/geometry { window_width }
import ./brush { Pen, trace_points }

// The window's pixels are tiny on a phone, so a line also has a least width in the page's.
const width = 2.4
const least_page_width = 1.5

// Lime would be lost on the hills, and the other films have white lines of their own.
table color_on(channel: Channel) -> Str {
  :balloons => "#ffffff"
  else      => "#aaff00"
}

// Each line has a dark edge, which sets it off from whatever it crosses.
pub fn paint(pen: Pen, lines: [ChalkLine], channel: Channel) {
  if lines.is_empty() { return }
  inner_width = max(width, least_page_width * window_width / F64(pen.canvas.client_width))
  pen.save()
  pen.line_cap = :round
  pen.line_join = :round
  for (color, times) in [("#10081ce0", 1.9), (color_on(channel), 1.0)] {
    pen.stroke_style = color
    pen.line_width = inner_width * times
    for line in lines {
      trace_points(pen, line.points)
      pen.stroke()
    }
  }

  pen.restore()
}
