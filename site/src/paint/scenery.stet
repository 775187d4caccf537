// What stands in front of the film. It's painted once for each heap, and copied in at each frame.
import browser
import /site/src/rules/geometry { Rect, window_height, window_width }
import /site/src/rules/heap { Television }
import ./brush { Pen }
import ./cabinet
import ./shop

pub type Scenery {
  shop: HTMLCanvasElement,
  // The shop without the chinks of wall between the cabinets, which would pass for seams.
  surround: HTMLCanvasElement,
  cabinets: HTMLCanvasElement,
}

pub fn Scenery.new() -> Scenery {
  Scenery {
    shop: document.create_element("canvas"),
    surround: document.create_element("canvas"),
    cabinets: document.create_element("canvas"),
  }
}

pub fn Scenery.canvases(self) -> List<HTMLCanvasElement> { [@shop, @surround, @cabinets] }

// `density` is the number of the device's pixels to one of the window's.
pub fn Scenery.set_up(self, sets: [Television], density: F64) {
  shop.paint(prepare(@shop, density), sets)
  cutter = prepare(@surround, density)
  cutter.draw_image(@shop, 0, 0, window_width, window_height)
  shop.open_up(cutter, sets)
  pen = prepare(@cabinets, density)
  for set in sets { cabinet.paint(pen, set) }
}

// Sizes and clears a canvas, and returns a pen that draws in the window's units.
pub fn prepare(canvas: HTMLCanvasElement, density: F64) -> Pen {
  canvas.width = (window_width * density).round()
  canvas.height = (window_height * density).round()
  pen = canvas.get_context("2d") else panic("this browser has no 2D canvas")
  pen.scale(F64(canvas.width) / window_width, F64(canvas.height) / window_height)
  pen
}

// As `melted` goes from 0 to 1, the frames run like wax and the shop fades behind them.
pub fn Scenery.paint(self, pen: Pen, sets: [Television], melted: F64) {
  if melted >= 1.0 { return }

  // The chinks have gone before the frames sink far enough to bare them.
  pen.global_alpha = 1.0 - ease(melted, 0.0, 0.15)
  pen.draw_image(@shop, 0, 0, window_width, window_height)
  if melted <= 0.0 {
    pen.draw_image(@cabinets, 0, 0, window_width, window_height)
  } else {
    pen.global_alpha = 1.0 - ease(melted, 0.45, 1.0)
    pen.draw_image(@surround, 0, 0, window_width, window_height)

    // The top of the tower goes first, and drips over the rest.
    for set in reverse sets {
      start = set.cabinet.top / window_height * 0.25
      @paint_melting(pen, set.cabinet, ((melted - start) / 0.78).clamp(0.0, 1.0))
    }
  }

  pen.global_alpha = 1
}

// Cuts a cabinet into thin strips, each of which sinks and stretches at its own pace. They're cut
// along the device's pixels, or hairlines would show between them.
fn Scenery.paint_melting(self, pen: Pen, box: Rect, melted: F64) {
  density = F64(@cabinets.width) / window_width
  strip = (1.5 * density).round()
  (top, height) = (box.top * density, box.height * density)
  pen.save()
  pen.reset_transform()
  pen.global_alpha = 1.0 - ease(melted, 0.55, 1.0)
  var x = (box.left * density).round()
  while x < box.right() * density {
    run = melted * melted * height * runniness(x / density + box.top)
    pen.draw_image(@cabinets, x, top, strip, height, x, top + run * 0.8, strip, height + run * 0.5)
    x += strip
  }

  pen.restore()
}

// A broad sag, with a few narrow drips that run ahead of it.
fn runniness(x: F64) -> F64 {
  drip = (0.5 + 0.5 * (x / 11.0 + 2.0 * (x / 47.0).sin()).sin()).powi(3)
  0.7 + 0.22 * (x / 43.0).sin() + 0.4 * drip
}

// Goes smoothly from 0 to 1 as `progress` goes from `start` to `end`.
fn ease(progress: F64, start: F64, end: F64) -> F64 {
  part = ((progress - start) / (end - start)).clamp(0.0, 1.0)
  part * part * (3.0 - 2.0 * part)
}
