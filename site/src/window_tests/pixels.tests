// Reads pixels back from the canvas, for the tests here to compare with the film's own shapes.
import test_tabs { BrowserTab, css, wait }
import /site/src/rules/chalk { ChalkLine }
import /site/src/rules/geometry { Point, Rect, polar, window_width }
import /site/src/rules/puzzle { Puzzle }
import /site/src/rules/shape { Color, Shape, color_at, red_green_blue }

pub const canvas = css("canvas")

pub fn canvas_scale(tab: BrowserTab) -> F64 { tab.bounding_box(canvas).width / window_width }

pub fn pixel(tab: BrowserTab, point: Point, scale: F64) -> (Int, Int, Int) {
  color = tab.color_at(canvas, point.x * scale, point.y * scale)
  (color.r, color.g, color.b)
}

pub fn difference(seen: (Int, Int, Int), wanted: Color) -> Int {
  (red, green, blue) = red_green_blue(wanted)
  (seen.0 - red).abs() + (seen.1 - green).abs() + (seen.2 - blue).abs()
}

pub fn some_pixels(tab: BrowserTab) -> List<(Int, Int, Int)> {
  scale = canvas_scale(tab)
  List.filled_by(12, i => pixel(tab, Point(200.0 + 60.0 * F64(i), 380), scale))
}

// A grid of pixels, all over the heap.
pub fn many_pixels(tab: BrowserTab) -> List<(Int, Int, Int)> {
  wait(500ms)
  scale = canvas_scale(tab)
  List.filled_by(120, i => {
    pixel(tab, Point(120.0 + 72.0 * F64(i % 12), 200.0 + 64.0 * F64(i / 12)), scale)
  })
}

// Reading a pixel is slow, so this keeps at most `most` items, evenly spaced.
pub fn spread<T: Copy + Owned>(items: [T], most: Int) -> List<T> {
  items.chunks(max(items.size.ceil_div(most), 1)).map(chunk => chunk[0])
}

// Whether there's no outline close enough to mix the colors.
pub fn is_plain(picture: [Shape], at: Point, within: F64 = 2.5) -> Bool {
  color = color_at(picture, at)
  List
    .filled_by(8, i => polar(within, F64(i * 45).to_radians()))
    .all(step => color_at(picture, at + step) == color)
}

// Whether a grid of points in a box all have the colors of the places in the picture that `source`
// gives for them. Points close to an outline are left out, since their colors are mixed.
pub fn shows(
  tab: BrowserTab,
  box: Rect,
  picture: [Shape],
  source: fn(Point) -> Point,
  side: Int = 7,
) -> Bool {
  scale = canvas_scale(tab)
  var compared = 0
  for i in 0..side * side {
    (across, down) = ((F64(i % side) + 0.5) / F64(side), (F64(i / side) + 0.5) / F64(side))
    point = Point(box.left + box.width * across, box.top + box.height * down)
    wanted = color_at(picture, source(point))
    nearby = [Point(3, 3), Point(-3, 3), Point(3, -3), Point(-3, -3)]
    if nearby.any(step => color_at(picture, source(point) + step) != wanted) { continue }
    if difference(pixel(tab, point, scale), wanted) > 9 { return false }
    compared += 1
  }

  expect compared > 0
  true
}

// A place on a screen whose color says whether that set has the fault.
pub data Telltale { at: Point, sound: Color, faulty: Color }

// Up to eight of a set's telltales. What the fault does is worked out backward, from the units that
// the page shows, and not by the code that paints it.
pub fn telltales(puzzle: Puzzle, set: Int, seconds: F64) -> List<Telltale> {
  (fault, screen) = (puzzle.fault, puzzle.sets[set].screen())
  (grains, center) = (F64(fault.clicks * fault.step), screen.center())
  sound_film = puzzle.channel.picture(seconds)
  faulty_film =
    puzzle.channel.picture(seconds + (if fault.knob == :timing { grains * 0.025 } else { 0.0 }))
  var found = List<Telltale>()
  for at in clear_glass(screen) {
    source = match fault.knob {
      :horizontal => at - Point(grains, 0)
      :vertical => at + Point(0, grains)
      :zoom => center + (at - center) / (1.0 + grains * 0.006)
      :tilt => center + (at - center).turned((grains * -0.4).to_radians())
      :timing => at
    }

    (sound, faulty) = (color_at(sound_film, at), color_at(faulty_film, source))
    is_telling = difference(red_green_blue(sound), faulty) > 30
      and is_plain(sound_film, at)
      and is_plain(faulty_film, source)
    if is_telling { found.push(Telltale { at, sound, faulty }) }
  }

  spread(found, 8)
}

// Points all over a screen, but for the shadow at its edge and the glare in its corner.
fn clear_glass(screen: Rect) -> List<Point> {
  glass = screen.inset(14)
  List
    .filled_by(400, i => Point(glass.width * F64(i % 20), glass.height * F64(i / 20)) / 19.0)
    .filter(offset => offset.x * 36.0 + offset.y * 52.0 > 2800.0)
    .map(offset => Point(glass.left, glass.top) + offset)
}

// Whether all of these telltales are painted as they'd be on a faulty set, or on a sound one.
pub fn are_painted(tab: BrowserTab, places: [Telltale], is_faulty: Bool) -> Bool {
  scale = canvas_scale(tab)
  places.all(place => {
    difference(pixel(tab, place.at, scale), if is_faulty { place.faulty } else { place.sound }) <= 9
  })
}

pub fn expect_just_the_culprit_is_out(tab: BrowserTab, puzzle: Puzzle, seconds: F64) {
  for i, set in puzzle.sets {
    places = telltales(puzzle, i, seconds)
    if i == puzzle.culprit {
      expect places.size >= 3 and are_painted(tab, places, true)
    } else if places.is_empty() {
      // This fault wouldn't show on this screen, so any plain place will do.
      picture = puzzle.channel.picture(seconds)
      at = clear_glass(set.screen()).first_where(at => is_plain(picture, at)) else panic("too busy")
      expect difference(pixel(tab, at, canvas_scale(tab)), color_at(picture, at)) <= 9
    } else {
      expect are_painted(tab, places[..1], false)
    }
  }
}

// With this many pixels, the middle of a chalk line has just its own color, as no film does.
pub fn sharpen(tab: BrowserTab) { tab.resize(1280, 800, pixel_ratio: 2.0) }

// Points all along a line, each with the direction at right angles to it.
fn along(line: ChalkLine) -> List<(Point, Point)> {
  var found = List<(Point, Point)>()
  for i, to in line.points[1..] {
    edge = to - line.points[i]
    paces = (edge.length() / 4.0).ceil()
    for pace in 0..paces.to_int_clamped() {
      found.push((to - edge * (F64(pace) + 0.5) / paces, Point(-edge.y, edge.x) / edge.length()))
    }
  }

  found
}

// How many of a picture's lines are on the canvas, from end to end.
pub fn lines_drawn(tab: BrowserTab, puzzle: Puzzle, seconds: F64) -> Int {
  wait(500ms)
  (scale, lines) = (canvas_scale(tab), chalk.lines(puzzle, seconds))
  color = if puzzle.channel == :balloons { 0xffffff } else { 0xaaff00 }
  var drawn = 0
  for line in lines {
    // A line's ends fall on the nearest 6 px, which the least rounding of the time can change.
    places = along(line).map(place => place.0)
    middle = List.filled_by(4, i => places[2 + (places.size - 5) * i / 3])
    if middle.all(at => difference(pixel(tab, at, scale), color) <= 3) { drawn += 1 }
  }

  drawn
}

// How many of the chalked outlines show in the faulty cabinet, moved by `shift`. This reads their
// two sides from just 4 px away, so it also finds chalk that's too thick.
pub fn outlines_shown(tab: BrowserTab, puzzle: Puzzle, shift: Point) -> Int {
  (scale, picture) = (canvas_scale(tab), puzzle.channel.picture(puzzle.opening))
  inside = puzzle.sets[puzzle.culprit].cabinet.inset(6)
  lines = chalk.lines(puzzle, puzzle.opening)
  chalked = lines.flat_map(line => along(line)).map(place => place.0)
  var shown = 0
  for line in lines {
    pairs = along(line)
      .map(((at, normal)) => [at + normal * 4.0, at - normal * 4.0])
      .filter(pair => {
        pair.all(at => {
          inside.contains(at + shift)
            and is_plain(picture, at, within: 1.2)
            and chalked.all(mark => (at + shift - mark).length() > 3.9)
        }) and color_at(picture, pair[0]) != color_at(picture, pair[1])
      })

    sides = spread(pairs, 2).flat_map(pair => pair)
    is_shown = not sides.is_empty()
      and sides.all(at => difference(pixel(tab, at + shift, scale), color_at(picture, at)) <= 9)
    if is_shown { shown += 1 }
  }

  shown
}
