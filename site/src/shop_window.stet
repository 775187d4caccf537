// The shop window: a canvas that plays the film across the heap.
import browser
import ./film_clock
import ./game
import ./melt
import ./paint/chalk
import ./paint/film
import ./paint/scenery { Scenery, prepare }
import ./rules/geometry { Rect, window_height, window_width }
import ./rules/heap { Television }

// The canvas has enough pixels to fill the browser's window sharply, up to a limit.
fn density() -> F64 {
  (width, height) = Window.size()
  fit = min(F64(width) / window_width, F64(height) / window_height)
  (fit * window.device_pixel_ratio).clamp(0.5, 2.0)
}

// When the browser restarts its graphics, it gives each canvas back blank, with its pen reset. They
// needn't come back together, so any one of them has everything set up again.
var is_wiped = false

fn keep_painting(canvas: HTMLCanvasElement) {
  front = Scenery()
  for layer in [canvas] + front.canvases() { layer.on_contextrestored(_ => @is_wiped = true) }
  loop {
    (sets, painted_density) = (game.round.puzzle.sets, density())
    pen = prepare(canvas, painted_density)
    front.set_up(sets, painted_density)
    @is_wiped = false
    while sets == game.round.puzzle.sets and painted_density == density() and not @is_wiped {
      film.paint(pen, game.shown, film_clock.seconds)
      front.paint(pen, sets, if game.are_frames_back { 0.0 } else { melt.amount })
      chalk.paint(pen, game.chalk_lines, game.round.puzzle.channel)
      _ = await Window.next_frame()
    }
  }
}

pub view ShopWindow() {
  <div class="shop-window">
    <canvas
      role="img"
      aria-label="{game.round.puzzle.channel.title}, playing across a heap of televisions"
      on.mount={await keep_painting(element)}
    ></canvas>
    if game.round.phase == :searching {
      for i, set in game.round.puzzle.sets key i {
        <Over box={set.cabinet}><SetButton set={i}/></Over>
      }
    } else {
      puzzle = game.round.puzzle
      <Over box={puzzle.sets[puzzle.culprit].cabinet}><div class="brackets"></div></Over>
      for set in game.named_sets { <SetNumber set={set} television={puzzle.sets[set]}/> }
    }
  </div>
}

// Lays markup over a part of the canvas.
view Over(box: Rect, children: view()) {
  <div
    class="over"
    style.left="{box.left / window_width * 100.0}%"
    style.top="{box.top / window_height * 100.0}%"
    style.width="{box.width / window_width * 100.0}%"
    style.height="{box.height / window_height * 100.0}%"
  >
    children()
  </div>
}

// The number goes on the thick part of the frame, among the set's controls.
view SetNumber(set: Int, television: Television) {
  <Over box={television.screen()}>
    <span class="set-number" class.beside={television.model.side > 0.0}>"{set + 1}"</span>
  </Over>
}

// A cleared set's button stays enabled, so that it keeps the keyboard's focus.
view SetButton(set: Int) {
  live is_cleared = game.round.cleared.has(set)

  <button
    class="plain set"
    aria-label="Set {set + 1}{if @is_cleared { ", tested OK" } else { "" }}"
    on.click={game.pick(set)}
  >
    if @is_cleared { <span class="sticker">"Tested OK"</span> }
  </button>
}
