// The shop window: a canvas that plays the film across the heap.
import browser
import ./game
import ./paint/film
import ./paint/scenery { Scenery, prepare }
import ./rules/geometry { window_height, window_width }

// The canvas has enough pixels to fill the browser's window sharply, up to a limit.
fn density() -> F64 {
  (width, height) = Window.size()
  fit = min(F64(width) / window_width, F64(height) / window_height)
  (fit * window.device_pixel_ratio).clamp(0.5, 2.0)
}

fn play(canvas: HTMLCanvasElement) {
  var seconds = 0.0, last_frame = await Window.next_frame()
  loop {
    (sets, painted_density) = (game.round.puzzle.sets, density())
    pen = prepare(canvas, painted_density)
    front = Scenery(sets, painted_density)
    while sets == game.round.puzzle.sets and painted_density == density() {
      film.paint(pen, game.round, seconds)
      front.paint(pen)

      // A hidden tab gets no frames, so a long gap counts as a short one.
      now = await Window.next_frame()
      seconds += min(now - last_frame, 250.0) / 1000.0
      last_frame = now
    }
  }
}

pub view ShopWindow() {
  <div class="shop-window">
    <canvas
      role="img"
      aria-label="{game.round.puzzle.channel.title}, playing across a heap of televisions"
      on.mount={await play(element)}
    ></canvas>
  </div>
}
