// What makes it a shop: a neon sign, a lamp, an aerial and the cat.
import browser
import math { pi, tau }
import /site/src/rules/geometry { Point, Rect, polar }
import /site/src/rules/heap { Television }
import ./brush { Pen, fill_box, fill_disc, line, stroke_box, trace_points }

// The first three sets are the top tier, and the cat sleeps in the shelter of the shortest.
pub fn paint(pen: Pen, sets: [Television]) {
  paint_sign(pen, Rect { left: 28, top: 52, width: 160, height: 76 })
  paint_lamp(pen, Point(975, 130))
  roofs =
    sets[..3].map(set => Point(set.cabinet.center().x, set.cabinet.top)).sorted_by(roof => roof.y)
  paint_aerial(pen, roofs[0], -2.1, -1.0)
  paint_aerial(pen, roofs[1], -1.75, -0.6)
  paint_cat(pen, roofs[2])
}

fn paint_sign(pen: Pen, board: Rect) {
  for x in [board.left + 24.0, board.right() - 24.0] {
    line(pen, "#070b14", Point(x, 0), Point(x, board.top), 2)
  }

  fill_box(pen, "#0b101d", board, radius: 18)
  pen.save()
  pen.shadow_blur = 18
  pen.shadow_color = "#38d8ff"
  stroke_box(pen, "#9beeff", board.inset(8), 12, 3)
  pen.shadow_color = "#ff3d7f"
  pen.fill_style = "#ffb3cd"
  pen.font = "bold 38px sans-serif"
  pen.text_align = :center

  // Each pass adds to the glow.
  for _ in 0..3 {
    pen.fill_text("OPEN", board.center().x, board.center().y + 13.0, 120)
  }

  pen.restore()
}

fn paint_lamp(pen: Pen, bulb: Point) {
  for ring in 1..=30 {
    fill_disc(pen, "#ffcf7003", bulb + Point(0, 16), F64(ring) * 4.0)
  }

  line(pen, "#070b14", Point(bulb.x, 0), bulb, 3)
  fill_disc(pen, "#fff1c4", bulb, 15)
  fill_dome(pen, "#b8862f", bulb, 46, 38)
}

fn paint_aerial(pen: Pen, foot: Point, left_angle: F64, right_angle: F64) {
  for angle in [left_angle, right_angle] {
    tip = foot + polar(92, angle)
    line(pen, "#b9c2cc", foot, tip, 2.5)
    fill_disc(pen, "#e4e9ee", tip, 4)
  }

  fill_dome(pen, "#5a6170", foot, 22, 16)
}

fn paint_cat(pen: Pen, bed: Point) {
  (fur, dark_fur) = ("#e8964a", "#b8642a")
  fill_dome(pen, fur, bed + Point(12, 0), 52, 44)
  for x in [4.0, 18.0, 32.0] {
    line(pen, dark_fur, bed + Point(x, -38), bed + Point(x + 2.0, -26), 5)
  }

  line(pen, dark_fur, bed + Point(60, -6), bed + Point(0, -6), 12)

  head = bed + Point(-36, -21)
  fill_disc(pen, "#f2aa62", head, 22)
  for side in [-1.0, 1.0] {
    trace_points(pen, [
      head + Point(side * 4.0, -20),
      head + Point(side * 21.0, -33),
      head + Point(side * 21.0, -6),
    ])
    pen.fill()
    line(pen, "#4a2614", head + Point(side * 6.0, 1), head + Point(side * 14.0, -1), 2)
  }

  fill_disc(pen, "#b8484a", head + Point(0, 7), 2.5)
}

fn fill_dome(pen: Pen, color: Str, base: Point, half_width: F64, height: F64) {
  pen.fill_style = color
  pen.begin_path()
  pen.ellipse(base.x, base.y, half_width, height, 0, pi, tau)
  pen.fill()
}
