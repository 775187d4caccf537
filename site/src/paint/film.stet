// Paints the film, which the cabinets then cover.
import browser
import /site/src/channels/channel { Channel }
import /site/src/rules/distortion { Distortion }
import /site/src/rules/geometry { Rect }
import /site/src/rules/heap { Television }
import /site/src/rules/round { Round }
import /site/src/rules/shape { Shape }
import ./brush { Pen, trace_box, trace_points }

// The true picture goes across the whole window, and a set that's out shows its own on top.
pub fn paint(pen: Pen, round: Round, seconds: F64) {
  channel = round.puzzle.channel
  paint_shapes(pen, channel.picture(seconds))
  for i, set in round.puzzle.sets {
    distortion = Distortion(knob => F64(round.error(i, knob)))
    if distortion != Distortion {} { paint_distorted(pen, channel, seconds, distortion, set) }
  }
}

// The picture fills the whole cabinet, so it meets its neighbors once the frames have gone.
fn paint_distorted(
  pen: Pen,
  channel: Channel,
  seconds: F64,
  distortion: Distortion,
  set: Television,
) {
  center = set.screen().center()
  var picture = channel.picture(seconds + distortion.lead)
  for edit shape in picture {
    for edit point in shape.outline { point = distortion.apply(point, center) }
  }

  pen.save()
  trace_box(pen, on_whole_pixels(set.cabinet, pen.get_transform().a), 0)
  pen.clip()
  paint_shapes(pen, picture)
  pen.restore()
}

// Clipping through the middle of a pixel would leave a hairline, which would pass for a seam.
fn on_whole_pixels(box: Rect, density: F64) -> Rect {
  (left, top) = (snap(box.left, density), snap(box.top, density))
  Rect {
    left,
    top,
    width: snap(box.right(), density) - left,
    height: snap(box.bottom(), density) - top,
  }
}

fn snap(edge: F64, density: F64) -> F64 { (edge * density).round() / density }

fn paint_shapes(pen: Pen, picture: [Shape]) {
  for shape in picture {
    pen.fill_style = "#{shape.color.hex(6)}"
    pen.global_alpha = F64(shape.opacity) / 100.0
    trace_points(pen, shape.outline)
    pen.fill(:evenodd)
  }

  pen.global_alpha = 1
}
