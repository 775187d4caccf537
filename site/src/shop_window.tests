// These read pixels back from the canvas, and compare them with the film's own shapes.
import test_tabs { BrowserTab, css, wait }
import ./helpers { first_puzzle, heading, open_shop, repair, set_label }
import ./rules/fault { Knob }
import ./rules/geometry { Point }
import ./rules/logbook { Logbook }
import ./rules/puzzle { next_puzzle }
import ./rules/shape { Shape, color_at, red_green_blue }

with test_tabs

const canvas = css("canvas")

fn pixel(tab: BrowserTab, point: Point, scale: F64) -> (Int, Int, Int) {
  color = tab.color_at(canvas, point.x * scale, point.y * scale)
  (color.r, color.g, color.b)
}

// Whether a grid of points in a box all have the colors of the places in the picture that `source`
// gives for them. Points close to an outline are left out, since their colors are mixed.
fn shows(
  tab: BrowserTab,
  box: Rect,
  picture: [Shape],
  source: fn(Point) -> Point,
  side: Int = 7,
) -> Bool {
  scale = tab.bounding_box(canvas).width / window_width
  var compared = 0
  for i in 0..side * side {
    (across, down) = ((F64(i % side) + 0.5) / F64(side), (F64(i / side) + 0.5) / F64(side))
    point = Point(box.left + box.width * across, box.top + box.height * down)
    wanted = color_at(picture, source(point))
    nearby = [Point(3, 3), Point(-3, 3), Point(3, -3), Point(-3, -3)]
    if nearby.any(step => color_at(picture, source(point) + step) != wanted) { continue }
    (seen, (red, green, blue)) = (pixel(tab, point, scale), red_green_blue(wanted))
    if (seen.0 - red).abs() + (seen.1 - green).abs() + (seen.2 - blue).abs() > 9 { return false }
    compared += 1
  }

  expect compared > 0
  true
}

test "exactly one screen differs from the film, and it's under the button that wins" {
  set_time_limit(120s)
  (tab, puzzle) = (open_shop(), first_puzzle())
  picture = puzzle.channel.picture(puzzle.opening)
  frame = tab.bounding_box(canvas)
  for i, set in puzzle.sets {
    // The glare and the shadow on the glass don't reach this far in.
    screen = set.screen()
    clear = Rect {
      left: screen.left + 34.0,
      top: screen.top + 34.0,
      width: screen.width - 34.0,
      height: screen.height - 34.0,
    }

    is_culprit = i == puzzle.culprit
    expect shows(
      tab,
      clear.inset(12),
      picture,
      point => point,
      side: if is_culprit { 7 } else { 3 },
    ) != is_culprit

    button = tab.bounding_box("Set {i + 1}")
    corner = Point(button.x + button.width - frame.x, button.y + button.height - frame.y)
    expect (
      corner * window_width / frame.width - Point(set.cabinet.right(), set.cabinet.bottom())
    ).length() < 1.0
  }
}

test "a full repair leaves no seam, and the fault can be looked at again" {
  set_time_limit(120s)
  (tab, puzzle) = (open_shop(), first_puzzle())
  (cabinet, picture) = (puzzle.sets[puzzle.culprit].cabinet, puzzle.channel.picture(puzzle.opening))
  tab.click(set_label(puzzle))
  repair(tab, puzzle)
  tab.click("Melt the frames")
  wait(500ms)
  expect heading(tab) == "Seamless!"
  expect tab.texts(css(".reading span")) == ["30 px too high", "Perfect"]
  expect shows(tab, cabinet.inset(-20), picture, point => point)

  tab.click(css(".reading[aria-pressed=false]"))
  wait(500ms)
  expect shows(tab, cabinet, picture, point => point + Point(0, 30))
  expect heading(tab) == "Seamless!"
}

test "two stray clicks of any knob leave just the seam that the page says" {
  set_time_limit(120s)
  knob = each(Knob.all)
  (tab, puzzle) = (open_shop(), first_puzzle())
  set = puzzle.sets[puzzle.culprit]
  center = set.screen().center()
  tab.click(set_label(puzzle))
  repair(tab, puzzle)
  for _ in 0..2 { tab.click("Turn {knob.label} down") }
  tab.click("Melt the frames")
  wait(500ms)

  expect heading(tab) == "There's still a seam"
  words = [
    "20 px too far left",
    "20 px too low",
    "12.0% too small",
    "8.0° counterclockwise",
    "500 ms late",
  ]
  expect tab.texts(css(".reading[aria-pressed=true] span")) == [words[Int(knob)]]
  expect not shows(tab, set.cabinet, puzzle.channel.picture(puzzle.opening), point => point)
  picture = puzzle.channel.picture(puzzle.opening - (if knob == :timing { 0.5 } else { 0.0 }))
  expect shows(tab, set.cabinet, picture, point => match knob {
    :horizontal => point + Point(20, 0)
    :vertical => point - Point(0, 20)
    :zoom => center + (point - center) / 0.88
    :tilt => center + (point - center).turned(8.0.to_radians())
    :timing => point
  })
}

test "the still is the picture that has two witnesses, where that isn't the one at 0 s" {
  set_time_limit(120s)
  (tab, puzzle) = (open_shop(seed: 120), next_puzzle(Logbook {}, 120))
  expect puzzle.opening > 0.9
  tab.click(set_label(puzzle))
  repair(tab, puzzle)
  tab.click("Melt the frames")
  wait(500ms)
  cabinet = puzzle.sets[puzzle.culprit].cabinet
  expect shows(tab, cabinet, puzzle.channel.picture(puzzle.opening), point => point)
  expect not shows(tab, cabinet, puzzle.channel.picture(0.0), point => point)
}

fn some_pixels(tab: BrowserTab) -> List<(Int, Int, Int)> {
  scale = tab.bounding_box(canvas).width / window_width
  List.filled_by(12, i => pixel(tab, Point(200.0 + 60.0 * F64(i), 380), scale))
}

test "the film moves until it's paused, and the frames melt even then" {
  set_time_limit(120s)
  tab = open_shop(is_still: false)
  at_first = some_pixels(tab)
  wait(2s)
  tab.click("Pause")
  wait(500ms)
  paused = some_pixels(tab)
  expect paused != at_first
  wait(2s)
  expect some_pixels(tab) == paused

  tab.click("Show me which")
  tab.click("Melt the frames")
  wait(1800ms)
  melting = some_pixels(tab)
  wait(1500ms)
  expect melting != paused and some_pixels(tab) != melting
}
