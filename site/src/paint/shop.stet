// Paints the shop round the heap, with a hole where each set stands.
import browser
import /site/src/rules/geometry { Rect, window_height, window_width }
import /site/src/rules/heap { Television, joints, shelf_top }
import ./brush { Pen, fill_box, shade_box }
import ./cabinet { corner_radius }
import ./props

pub fn paint(pen: Pen, sets: [Television]) {
  paint_wall(pen)
  for set in sets {
    for spread in 1..=8 {
      fill_box(pen, "#05060f14", set.cabinet.inset(F64(spread) * -2.5), radius: 30)
    }
  }

  props.paint(pen, sets)
  paint_shelf(pen)

  pen.global_composite_operation = :destination_out
  for set in sets {
    fill_box(pen, "black", set.cabinet.inset(1.5), radius: corner_radius(set.model))
  }
}

// Cuts away the wall that's left between the holes, so that they become one.
pub fn open_up(pen: Pen, sets: [Television]) {
  pen.global_composite_operation = :destination_out
  for joint in joints(sets) { fill_box(pen, "black", joint.inset(-1)) }
  for set in sets {
    fill_box(pen, "black", set.cabinet.inset(-1), radius: corner_radius(set.model))
  }
}

// Striped paper, which the screens light up.
fn paint_wall(pen: Pen) {
  light = pen.create_radial_gradient(540, 470, 200, 540, 470, 760)
  light.add_color_stop(0, "#2f6670")
  light.add_color_stop(1, "#111d30")
  pen.fill_style = light
  pen.fill_rect(0, 0, window_width, window_height)
  pen.fill_style = "#0000001c"
  for stripe in 0..20 {
    pen.fill_rect(stripe * 54, 0, 24, window_height)
    pen.fill_rect(stripe * 54 + 38, 0, 2, window_height)
  }
}

fn paint_shelf(pen: Pen) {
  top = F64(shelf_top)
  front = Rect { left: 0, top, width: window_width, height: window_height - top }
  shade_box(pen, "#1d100d", "#3a2118", front)
  shade_box(pen, "#a8703f", "#5c3620", Rect { ..front, height: 16 })
  pen.fill_style = "#d9b36c"
  pen.font = "600 21px Georgia, serif"
  pen.letter_spacing = "6px"
  pen.text_align = :center
  pen.fill_text(
    "SALES  ·  RENTALS  ·  REPAIRS WHILE YOU WATCH",
    window_width / 2.0,
    top + 53.0,
    960,
  )
}
