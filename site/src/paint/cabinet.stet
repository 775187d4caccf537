// Paints a television, and leaves its screen clear for the film to show through.
import browser
import /site/src/rules/geometry { Point, Rect, polar }
import /site/src/rules/heap { Finish, Model, Television }
import ./brush { Pen, fill_box, fill_disc, line, shade_box, stroke_box, trace_box }

// The colors of the shell's top and bottom, and of the panel round the screen.
table colors(model: Model, finish: Finish) -> (Str, Str, Str) {
  :console  | 0 => ("#8a5530", "#53301a", "#c9b48c")
  :console  | 1 => ("#673425", "#3b1b14", "#2b2420")
  :console  | _ => ("#b07c45", "#76491f", "#4a3626")
  :portable | 0 => ("#c9473c", "#842620", "#e6dac0")
  :portable | 1 => ("#62a89d", "#33675f", "#dcd6c2")
  :portable | _ => ("#d9a93f", "#96681c", "#33302c")
  :monitor  | 0 => ("#4a4d55", "#26282e", "#30333a")
  :monitor  | 1 => ("#b4b7bb", "#74787f", "#93979d")
  :monitor  | _ => ("#cfc4a8", "#948a70", "#b5aa8f")
  :bubble   | 0 => ("#e77b35", "#a84815", "#d1641f")
  :bubble   | 1 => ("#e9e3d6", "#aaa392", "#d2ccbd")
  :bubble   | _ => ("#7f9bc4", "#475f88", "#6682ad")
}

pub table corner_radius(model: Model) -> F64 {
  :console  => 7.0
  :portable => 18.0
  :monitor  => 9.0
  :bubble   => 34.0
}

pub fn paint(pen: Pen, set: Television) {
  (top, bottom, panel) = colors(set.model, set.finish)
  scale = set.trim_scale()
  radius = corner_radius(set.model) * scale
  fill_box(pen, "#0c0a10", set.cabinet, radius: radius)
  shade_box(pen, top, bottom, set.cabinet.inset(1.2), radius: radius)
  stroke_box(pen, "#ffffff30", set.cabinet.inset(2.5), radius * 0.9, 1.2)

  face = set.cabinet.inset(9.0 * scale)
  fill_box(pen, panel, face, radius: radius * 0.75)
  shade_box(pen, "#0000", "#0003", face, radius: radius * 0.75)
  stroke_box(pen, "#0004", face, radius * 0.75, 1.2)

  if set.model.side > 0.0 { paint_side_panel(pen, set, face) } else { paint_chin(pen, set, face) }
  paint_tube(pen, set.screen(), (if set.model == :monitor { 12.0 } else { 25.0 }) * scale)
}

// Every tube has the same clear glass, since a tint would look like a second fault.
fn paint_tube(pen: Pen, screen: Rect, radius: F64) {
  shade_box(pen, "#0009", "#fff7", screen.inset(-6), radius: radius + 6.0)
  fill_box(pen, "#121016", screen.inset(-4.5), radius: radius + 4.5)

  pen.save()
  trace_box(pen, screen, radius)
  pen.clip()
  pen.clear_rect(screen.left, screen.top, screen.width, screen.height)
  for ring in 1..=8 {
    stroke_box(pen, "#0000140e", screen, radius, F64(ring) * 2.0)
  }

  glare = pen.create_linear_gradient(screen.left, screen.top, screen.left + 36.0, screen.top + 52.0)
  glare.add_color_stop(0, "#ffffff50")
  glare.add_color_stop(1, "#fff0")
  pen.fill_style = glare
  pen.fill()
  pen.restore()
}

// Two dials above a loudspeaker.
fn paint_side_panel(pen: Pen, set: Television, face: Rect) {
  left = set.screen().right() + 6.0
  x = (left + face.right()) / 2.0
  radius = (face.right() - left) * 0.3
  for i in 0..2 {
    center = Point(x, set.screen().top + radius * (1.0 + 2.7 * F64(i)))
    paint_dial(pen, center, radius, center.x + center.y)
  }

  var y = set.screen().top + radius * 6.0
  while y < set.screen().bottom() {
    line(pen, "#fff3", Point(x - radius, y + 1.2), Point(x + radius, y + 1.2), 2.4)
    line(pen, "#17120fcc", Point(x - radius, y), Point(x + radius, y), 2.4)
    y += 6.5
  }
}

fn paint_dial(pen: Pen, center: Point, radius: F64, angle: F64) {
  fill_disc(pen, "#0005", center + Point(0, 2), radius + 1.0)
  fill_disc(pen, "#c8c3b6", center, radius)
  fill_disc(pen, "#2a2624", center, radius * 0.78)
  grip = polar(radius * 0.6, angle)
  line(pen, "#e8e2d2", center - grip, center + grip, radius * 0.26)
}

// A pilot lamp, and a row of buttons.
fn paint_chin(pen: Pen, set: Television, face: Rect) {
  screen = set.screen()
  scale = set.trim_scale()
  y = (screen.bottom() + 6.0 + face.bottom()) / 2.0
  fill_disc(pen, "#ff503044", Point(screen.left + 14.0, y), 6.0 * scale)
  fill_disc(pen, "#ff6a4a", Point(screen.left + 14.0, y), 2.8 * scale)
  for i in 0..4 {
    x = screen.right() - (14.0 + 19.0 * F64(i)) * scale
    length = if set.model == :monitor { 8.0 * scale } else { 0.1 }
    line(pen, "#fff4", Point(x - length, y + 1.0), Point(x, y + 1.0), 7.0 * scale)
    line(pen, "#1b1a1e", Point(x - length, y), Point(x, y), 7.0 * scale)
  }
}
