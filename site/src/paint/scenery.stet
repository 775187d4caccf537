// What stands in front of the film. It's painted once for each heap, and copied in at each frame.
import browser
import /site/src/rules/geometry { window_height, window_width }
import /site/src/rules/heap { Television }
import ./brush { Pen }
import ./cabinet
import ./shop

pub type Scenery { shop: HTMLCanvasElement, cabinets: HTMLCanvasElement }

// `density` is the number of the device's pixels to one of the window's.
pub fn Scenery.new(sets: [Television], density: F64) -> Scenery {
  scenery = Scenery {
    shop: document.create_element("canvas"),
    cabinets: document.create_element("canvas"),
  }

  shop.paint(prepare(scenery.shop, density), sets)
  pen = prepare(scenery.cabinets, density)
  for set in sets { cabinet.paint(pen, set) }
  scenery
}

// Sizes and clears a canvas, and returns a pen that draws in the window's units.
pub fn prepare(canvas: HTMLCanvasElement, density: F64) -> Pen {
  canvas.width = (window_width * density).round()
  canvas.height = (window_height * density).round()
  pen = canvas.get_context("2d") else panic("this browser has no 2D canvas")
  pen.scale(F64(canvas.width) / window_width, F64(canvas.height) / window_height)
  pen
}

pub fn Scenery.paint(self, pen: Pen) {
  pen.draw_image(@shop, 0, 0, window_width, window_height)
  pen.draw_image(@cabinets, 0, 0, window_width, window_height)
}
