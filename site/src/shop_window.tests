// These read pixels back from the canvas, and compare them with the film's own shapes.
import test_tabs { BoundingBox, BrowserTab, css, wait }
import ./channels/channel { Channel }
import ./helpers {
  chalk_words, click_all, film_time, first_puzzle, heading, open_shop, repair, set_label, step_on,
  switches,
}
import ./rules/chalk as chalk_rules { ChalkLine }
import ./rules/evidence { witnesses }
import ./rules/fault { Kind, Knob }
import ./rules/geometry { Point, polar }
import ./rules/logbook { Job, Logbook }
import ./rules/practice { Choices, practice_puzzle }
import ./rules/puzzle { Puzzle, next_puzzle }
import ./rules/shape { Color, Shape, color_at, red_green_blue }

with test_tabs

const canvas = css("canvas")

fn canvas_scale(tab: BrowserTab) -> F64 { tab.bounding_box(canvas).width / window_width }

fn pixel(tab: BrowserTab, point: Point, scale: F64) -> (Int, Int, Int) {
  color = tab.color_at(canvas, point.x * scale, point.y * scale)
  (color.r, color.g, color.b)
}

fn difference(seen: (Int, Int, Int), wanted: Color) -> Int {
  (red, green, blue) = red_green_blue(wanted)
  (seen.0 - red).abs() + (seen.1 - green).abs() + (seen.2 - blue).abs()
}

// Whether a grid of points in a box all have the colors of the places in the picture that `source`
// gives for them. Points close to an outline are left out, since their colors are mixed.
fn shows(
  tab: BrowserTab,
  box: Rect,
  picture: [Shape],
  source: fn(Point) -> Point,
  side: Int = 7,
) -> Bool {
  scale = canvas_scale(tab)
  var compared = 0
  for i in 0..side * side {
    (across, down) = ((F64(i % side) + 0.5) / F64(side), (F64(i / side) + 0.5) / F64(side))
    point = Point(box.left + box.width * across, box.top + box.height * down)
    wanted = color_at(picture, source(point))
    nearby = [Point(3, 3), Point(-3, 3), Point(3, -3), Point(-3, -3)]
    if nearby.any(step => color_at(picture, source(point) + step) != wanted) { continue }
    if difference(pixel(tab, point, scale), wanted) > 9 { return false }
    compared += 1
  }

  expect compared > 0
  true
}

test "exactly one screen differs from the film, and it's under the button that wins" {
  set_time_limit(120s)
  (tab, puzzle) = (open_shop(), first_puzzle())
  picture = puzzle.channel.picture(puzzle.opening)
  frame = tab.bounding_box(canvas)
  for i, set in puzzle.sets {
    // The glare and the shadow on the glass don't reach this far in.
    screen = set.screen()
    clear = Rect {
      left: screen.left + 34.0,
      top: screen.top + 34.0,
      width: screen.width - 34.0,
      height: screen.height - 34.0,
    }

    is_culprit = i == puzzle.culprit
    expect shows(
      tab,
      clear.inset(12),
      picture,
      point => point,
      side: if is_culprit { 7 } else { 3 },
    ) != is_culprit

    button = tab.bounding_box("Set {i + 1}")
    corner = Point(button.x + button.width - frame.x, button.y + button.height - frame.y)
    expect (
      corner * window_width / frame.width - Point(set.cabinet.right(), set.cabinet.bottom())
    ).length() < 1.0
  }
}

test "a full repair leaves no seam, and the fault can be looked at again" {
  set_time_limit(120s)
  (tab, puzzle) = (open_shop(), first_puzzle())
  (cabinet, picture) = (puzzle.sets[puzzle.culprit].cabinet, puzzle.channel.picture(puzzle.opening))
  tab.click(set_label(puzzle))
  repair(tab, puzzle)
  tab.click("Melt the frames")
  wait(500ms)
  expect heading(tab) == "Seamless!"
  expect tab.texts(css(".reading span")) == ["30 px too high", "Perfect"]
  expect shows(tab, cabinet.inset(-20), picture, point => point)

  tab.click(css(".reading[aria-pressed=false]"))
  wait(500ms)
  expect shows(tab, cabinet, picture, point => point + Point(0, 30))
  expect heading(tab) == "Seamless!"
}

test "two stray clicks of any knob leave just the seam that the page says" {
  set_time_limit(120s)
  knob = each(Knob.all)
  (tab, puzzle) = (open_shop(), first_puzzle())
  set = puzzle.sets[puzzle.culprit]
  center = set.screen().center()
  tab.click(set_label(puzzle))
  repair(tab, puzzle)
  for _ in 0..2 { tab.click("Turn {knob.label} down") }
  tab.click("Melt the frames")
  wait(500ms)

  expect heading(tab) == "There's still a seam"
  words = [
    "20 px too far left",
    "20 px too low",
    "12.0% too small",
    "8.0° counterclockwise",
    "500 ms late",
  ]
  expect tab.texts(css(".reading[aria-pressed=true] span")) == [words[Int(knob)]]
  expect not shows(tab, set.cabinet, puzzle.channel.picture(puzzle.opening), point => point)
  picture = puzzle.channel.picture(puzzle.opening - (if knob == :timing { 0.5 } else { 0.0 }))
  expect shows(tab, set.cabinet, picture, point => match knob {
    :horizontal => point + Point(20, 0)
    :vertical => point - Point(0, 20)
    :zoom => center + (point - center) / 0.88
    :tilt => center + (point - center).turned(8.0.to_radians())
    :timing => point
  })
}

test "the still is the picture that has two witnesses, where that isn't the one at 0 s" {
  set_time_limit(120s)
  (tab, puzzle) = (open_shop(seed: 408), next_puzzle(Logbook {}, 408))
  expect puzzle.opening > 0.9
  tab.click(set_label(puzzle))
  repair(tab, puzzle)
  tab.click("Melt the frames")
  wait(500ms)
  cabinet = puzzle.sets[puzzle.culprit].cabinet
  expect shows(tab, cabinet, puzzle.channel.picture(puzzle.opening), point => point)
  expect not shows(tab, cabinet, puzzle.channel.picture(0.0), point => point)
}

fn some_pixels(tab: BrowserTab) -> List<(Int, Int, Int)> {
  scale = canvas_scale(tab)
  List.filled_by(12, i => pixel(tab, Point(200.0 + 60.0 * F64(i), 380), scale))
}

test "the film moves until it's paused, and the frames melt even then" {
  set_time_limit(120s)
  tab = open_shop(is_still: false)
  at_first = some_pixels(tab)
  wait(2s)
  tab.click("Pause")
  wait(500ms)
  paused = some_pixels(tab)
  expect paused != at_first
  wait(2s)
  expect some_pixels(tab) == paused

  tab.click("Show me which")
  tab.click("Melt the frames")
  wait(1800ms)
  melting = some_pixels(tab)
  wait(1500ms)
  expect melting != paused and some_pixels(tab) != melting
}

// By now the top tier has all but faded, and the next has sunk away from under it.
test "midway through the melt, no dark line is left where cabinets met" {
  set_time_limit(120s)
  (tab, puzzle) = (open_shop(is_still: false), first_puzzle())
  for step in ["Pause", set_label(puzzle)] { tab.click(step) }
  repair(tab, puzzle)
  tab.click("Melt the frames")
  wait(2s)

  (picture, scale) = (puzzle.channel.picture(puzzle.opening), canvas_scale(tab))
  (left, right) = (puzzle.sets[1].cabinet, puzzle.sets[2].cabinet)
  beneath = List.filled_by(10, i => Point(left.left + 40.0 * F64(i), left.bottom()))
  between = List.filled_by(6, i => Point(right.left, right.top + 20.0 + 30.0 * F64(i)))
  places = (beneath + between).filter(at => is_plain(picture, at))
  expect places.size >= 10
  for at in places {
    expect difference(pixel(tab, at, scale), color_at(picture, at)) <= 30
  }

  // The shop is still there, round the heap.
  expect difference(pixel(tab, Point(20, 400), scale), color_at(picture, Point(20, 400))) > 60
}

// A place on a screen whose color says whether that set has the fault.
data Telltale { at: Point, sound: Color, faulty: Color }

// Up to eight of a set's telltales. What the fault does is worked out backward, from the units that
// the page shows, and not by the code that paints it.
fn telltales(puzzle: Puzzle, set: Int, seconds: F64) -> List<Telltale> {
  (fault, screen) = (puzzle.fault, puzzle.sets[set].screen())
  (grains, center) = (F64(fault.clicks * fault.step), screen.center())
  sound_film = puzzle.channel.picture(seconds)
  faulty_film =
    puzzle.channel.picture(seconds + (if fault.knob == :timing { grains * 0.025 } else { 0.0 }))
  var found = List<Telltale>()
  for at in clear_glass(screen) {
    source = match fault.knob {
      :horizontal => at - Point(grains, 0)
      :vertical => at + Point(0, grains)
      :zoom => center + (at - center) / (1.0 + grains * 0.006)
      :tilt => center + (at - center).turned((grains * -0.4).to_radians())
      :timing => at
    }

    (sound, faulty) = (color_at(sound_film, at), color_at(faulty_film, source))
    is_telling = difference(red_green_blue(sound), faulty) > 30
      and is_plain(sound_film, at)
      and is_plain(faulty_film, source)
    if is_telling { found.push(Telltale { at, sound, faulty }) }
  }

  spread(found, 8)
}

// Reading a pixel is slow, so this keeps at most `most` items, evenly spaced.
fn spread<T: Copy + Owned>(items: [T], most: Int) -> List<T> {
  items.chunks(max(items.size.ceil_div(most), 1)).map(chunk => chunk[0])
}

// Points all over a screen, but for the shadow at its edge and the glare in its corner.
fn clear_glass(screen: Rect) -> List<Point> {
  glass = screen.inset(14)
  List
    .filled_by(400, i => Point(glass.width * F64(i % 20), glass.height * F64(i / 20)) / 19.0)
    .filter(offset => offset.x * 36.0 + offset.y * 52.0 > 2800.0)
    .map(offset => Point(glass.left, glass.top) + offset)
}

// Whether there's no outline close enough to mix the colors.
fn is_plain(picture: [Shape], at: Point, within: F64 = 2.5) -> Bool {
  color = color_at(picture, at)
  List
    .filled_by(8, i => polar(within, F64(i * 45).to_radians()))
    .all(step => color_at(picture, at + step) == color)
}

// Whether all of these telltales are painted as they'd be on a faulty set, or on a sound one.
fn are_painted(tab: BrowserTab, places: [Telltale], is_faulty: Bool) -> Bool {
  scale = canvas_scale(tab)
  places.all(place => {
    difference(pixel(tab, place.at, scale), if is_faulty { place.faulty } else { place.sound }) <= 9
  })
}

fn expect_just_the_culprit_is_out(tab: BrowserTab, puzzle: Puzzle, seconds: F64) {
  for i, set in puzzle.sets {
    places = telltales(puzzle, i, seconds)
    if i == puzzle.culprit {
      expect places.size >= 3 and are_painted(tab, places, true)
    } else if places.is_empty() {
      // This fault wouldn't show on this screen, so any plain place will do.
      picture = puzzle.channel.picture(seconds)
      at = clear_glass(set.screen()).first_where(at => is_plain(picture, at)) else panic("too busy")
      expect difference(pixel(tab, at, canvas_scale(tab)), color_at(picture, at)) <= 9
    } else {
      expect are_painted(tab, places[..1], false)
    }
  }
}

// A logbook and a seed from which the page deals this knob's fault on this channel, to a player who
// has noticed `wins` faults of its kind.
fn job_on(channel: Channel, knob: Knob, wins: Size = 0) -> (Logbook, Int, Puzzle) {
  others = Kind.all.filter(kind => kind != knob.kind)
  book = Logbook {
    jobs: List.filled_by(4 * (wins + 1) + Int(channel), i => {
      kind = if i < wins { knob.kind } else { others[i % 3] }
      Job { kind, size: 30, was_noticed: true, was_seamless: true }
    }),
  }

  var seed = Int(channel) * 100 + Int(knob) * 20
  loop {
    puzzle = next_puzzle(book, seed)
    if puzzle.fault.knob == knob { return (book, seed, puzzle) }
    seed += 1
  }
}

test "on every channel, each knob's fault is painted on just its set, and its cure removes it" {
  set_time_limit(120s)
  (channel, knob) = (each(Channel.all), each(Knob.all))
  (book, seed, puzzle) = job_on(channel, knob)
  expect puzzle.channel == channel
  tab = open_shop(seed: seed, book: book)
  expect_just_the_culprit_is_out(tab, puzzle, puzzle.opening)

  tab.click(set_label(puzzle))
  repair(tab, puzzle)
  wait(500ms)
  expect are_painted(tab, telltales(puzzle, puzzle.culprit, puzzle.opening), false)
}

test "a late set stays late as the film plays, and the next job starts on its own first picture" {
  set_time_limit(120s)
  (book, seed, puzzle) = job_on(:orbit, :timing)
  tab = open_shop(seed: seed, book: book)
  tab.click("Play")
  wait(3s)
  tab.click("Pause")
  wait(500ms)
  expect_just_the_culprit_is_out(tab, puzzle, puzzle.opening + 3.0)

  tab.click(set_label(puzzle))
  tab.click("Melt the frames")
  tab.click("Next job")
  wait(500ms)
  done = Job { kind: :timing, size: 30, was_noticed: true, was_seamless: false }
  next = next_puzzle(Logbook { jobs: book.jobs + [done] }, seed)
  expect_just_the_culprit_is_out(tab, next, next.opening)

  // The frames are back too, just as a fresh page paints them.
  carried_on = some_pixels(tab)
  tab.reload()
  wait(500ms)
  expect some_pixels(tab) == carried_on
}

test "a melted job comes back with its frames gone, and its seam as it was left" {
  set_time_limit(120s)
  (tab, puzzle) = (open_shop(), first_puzzle())
  (cabinet, picture) = (puzzle.sets[puzzle.culprit].cabinet, puzzle.channel.picture(puzzle.opening))
  tab.click(set_label(puzzle))
  repair(tab, puzzle, short: 2)
  tab.click("Melt the frames")
  tab.reload()
  wait(500ms)
  expect shows(tab, cabinet, picture, point => point + Point(0, 20))
}

test "a paused tab that follows another to a new job shows its frames, and its first picture" {
  set_time_limit(120s)
  (tab, other) = (open_shop(), open_shop(seed: 408))
  puzzle = next_puzzle(Logbook {}, 408)
  wait(500ms)
  expect_just_the_culprit_is_out(tab, puzzle, puzzle.opening)

  // Starting over deals the same puzzle again.
  framed = some_pixels(tab)
  for step in ["Show me which", "Melt the frames"] { other.click(step) }
  wait(500ms)
  expect some_pixels(tab) != framed
  for step in ["Start over", "Wipe it"] { other.click(step) }
  wait(500ms)
  expect some_pixels(tab) == framed
}

fn witnesses_at(puzzle: Puzzle, seconds: F64) -> Int { witnesses(puzzle.placement(), seconds).size }

test "a pause where the evidence lapses skips to the next picture that has two witnesses" {
  set_time_limit(120s)
  (tab, puzzle) = (open_shop(seed: 11), next_puzzle(Logbook {}, 11))
  expect puzzle.opening == 0.0 and witnesses_at(puzzle, 2.8) == 0
  tab.click("Play")
  wait(2800ms)
  tab.click("Pause")
  wait(500ms)

  clear = List
      .filled_by(97, i => 24.0 * F64(i) / 97.0)
      .first_where(time => time > 2.8 and witnesses_at(puzzle, time) >= 2)
    else panic("most moments have two witnesses")
  expect_just_the_culprit_is_out(tab, puzzle, clear)
}

// Such a fault moves an outline by about a pixel, so this reads the mixed colors on the outlines
// themselves, and only expects them to change.
test "the smallest fault of each knob still reaches the screen" {
  set_time_limit(120s)
  (book, seed, puzzle) = job_on(:sea, each(Knob.all), wins: 4)
  expect puzzle.fault.size() == 2
  (picture, screen) = (puzzle.channel.picture(puzzle.opening), puzzle.sets[puzzle.culprit].screen())
  corners = picture
    .flat_map(shape => shape.outline)
    .filter(at => screen.inset(14).contains(at) and not is_plain(picture, at))
  places = spread(corners, 12)

  tab = open_shop(seed: seed, book: book)
  scale = canvas_scale(tab)
  as_found = places.map(at => pixel(tab, at, scale))
  tab.click(set_label(puzzle))
  repair(tab, puzzle)
  wait(500ms)
  expect places.map(at => pixel(tab, at, scale)) != as_found
}

// With this many pixels, the middle of a chalk line has just its own color, as no film does.
fn sharpen(tab: BrowserTab) { tab.resize(1280, 800, pixel_ratio: 2.0) }

// Points all along a line, each with the direction at right angles to it.
fn along(line: ChalkLine) -> List<(Point, Point)> {
  var found = List<(Point, Point)>()
  for i, to in line.points[1..] {
    edge = to - line.points[i]
    paces = (edge.length() / 4.0).ceil()
    for pace in 0..paces.to_int_clamped() {
      found.push((to - edge * (F64(pace) + 0.5) / paces, Point(-edge.y, edge.x) / edge.length()))
    }
  }

  found
}

// How many of a picture's lines are on the canvas, from end to end.
fn lines_drawn(tab: BrowserTab, puzzle: Puzzle, seconds: F64) -> Int {
  wait(500ms)
  (scale, lines) = (canvas_scale(tab), chalk_rules.lines(puzzle, seconds))
  color = if puzzle.channel == :balloons { 0xffffff } else { 0xaaff00 }
  var drawn = 0
  for line in lines {
    // A line's ends fall on the nearest 6 px, which the least rounding of the time can change.
    places = along(line).map(place => place.0)
    middle = List.filled_by(4, i => places[2 + (places.size - 5) * i / 3])
    if middle.all(at => difference(pixel(tab, at, scale), color) <= 3) { drawn += 1 }
  }

  drawn
}

// How many of the chalked outlines show in the faulty cabinet, moved by `shift`. This reads their
// two sides from just 4 px away, so it also finds chalk that's too thick.
fn outlines_shown(tab: BrowserTab, puzzle: Puzzle, shift: Point) -> Int {
  (scale, picture) = (canvas_scale(tab), puzzle.channel.picture(puzzle.opening))
  inside = puzzle.sets[puzzle.culprit].cabinet.inset(6)
  lines = chalk_rules.lines(puzzle, puzzle.opening)
  chalked = lines.flat_map(line => along(line)).map(place => place.0)
  var shown = 0
  for line in lines {
    pairs = along(line)
      .map(((at, normal)) => [at + normal * 4.0, at - normal * 4.0])
      .filter(pair => {
        pair.all(at => {
          inside.contains(at + shift)
            and is_plain(picture, at, within: 1.2)
            and chalked.all(mark => (at + shift - mark).length() > 3.9)
        }) and color_at(picture, pair[0]) != color_at(picture, pair[1])
      })

    sides = spread(pairs, 2).flat_map(pair => pair)
    is_shown = not sides.is_empty()
      and sides.all(at => difference(pixel(tab, at + shift, scale), color_at(picture, at)) <= 9)
    if is_shown { shown += 1 }
  }

  shown
}

test "chalk is drawn over the frames that are put back, and moves with the film" {
  set_time_limit(180s)
  (tab, puzzle) = (open_shop(), first_puzzle())
  sharpen(tab)
  wait(500ms)
  framed = some_pixels(tab)
  for step in ["Set 13", "Melt the frames"] {
    tab.click(step)
    expect lines_drawn(tab, puzzle, puzzle.opening) == 0
  }

  tab.click("Chalk the lines")
  expect lines_drawn(tab, puzzle, puzzle.opening) == 3 and some_pixels(tab) != framed
  expect outlines_shown(tab, puzzle, Point(0, -30)) == 3
  tab.click("Put the frames back")
  expect lines_drawn(tab, puzzle, puzzle.opening) == 3 and some_pixels(tab) == framed

  tab.click("Play")
  wait(12s)
  tab.click("Pause")
  expect lines_drawn(tab, puzzle, 12.0) == 2 and lines_drawn(tab, puzzle, puzzle.opening) == 0
  tab.reload()
  expect lines_drawn(tab, puzzle, puzzle.opening) == 0 and some_pixels(tab) != framed
}

test "chalk lies on a repaired picture's outlines, and stays put when the fault is looked at again" {
  set_time_limit(180s)
  (tab, puzzle) = (open_shop(seed: 21), next_puzzle(Logbook {}, 21))
  sharpen(tab)
  tab.click("Show me which")
  for _ in 0..3 { tab.click("Turn Horizontal down") }
  for step in ["Melt the frames", "Chalk the lines"] { tab.click(step) }
  expect puzzle.culprit == 8 and chalk_words(tab) == "Follow the chalk to Sets 6, 10 and 11."
  expect lines_drawn(tab, puzzle, puzzle.opening) == 3
  expect outlines_shown(tab, puzzle, Point(0, 0)) == 3

  tab.click(css(".reading[aria-pressed=false]"))
  expect lines_drawn(tab, puzzle, puzzle.opening) == 3
  expect outlines_shown(tab, puzzle, Point(0, 0)) == 0

  // One of the waves is so level that it stays too close to its chalk to be read.
  expect outlines_shown(tab, puzzle, Point(30, 0)) == 2

  tab.click("Next job")
  done = Job { kind: :position, size: 30, was_noticed: false, was_seamless: true }
  next = next_puzzle(Logbook { jobs: [done] }, 21)
  expect lines_drawn(tab, next, next.opening) == 0 and switches(tab).is_empty()
}

test "on every channel, a practice puzzle's fault is painted, and no knob moves its chalk" {
  set_time_limit(180s)
  channel = each(Channel.all)
  kind = Kind.all[Int(channel)]
  puzzle = practice_puzzle(Choices { kind, channel }, 9, if channel == :sea { 0 } else { 2 })
  count = witnesses_at(puzzle, puzzle.opening)
  tab = open_shop()
  sharpen(tab)
  tab.click("Practice")
  if channel != :sea {
    tab.type("Fault", kind.label)
    tab.type("Channel", channel.title)
  }

  expect lines_drawn(tab, puzzle, puzzle.opening) == 0
  expect_just_the_culprit_is_out(tab, puzzle, puzzle.opening)
  tab.click("Chalk the lines")
  expect lines_drawn(tab, puzzle, puzzle.opening) == count
  repair(tab, puzzle)
  expect lines_drawn(tab, puzzle, puzzle.opening) == count
  tab.click("Melt the frames")
  wait(500ms)
  expect outlines_shown(tab, puzzle, Point(0, 0)) == count
}

test "each room's film starts at its opening picture, with no chalk, and a melted job stays melted" {
  set_time_limit(180s)
  (tab, job) = (open_shop(is_still: false, seed: 408), next_puzzle(Logbook {}, 408))
  puzzle = practice_puzzle(Choices {}, 408, 0)
  for step in ["Show me which", "Melt the frames", "Chalk the lines"] { tab.click(step) }
  wait(1s)
  for step in ["Pause", "Practice"] { tab.click(step) }
  wait(500ms)
  expect_just_the_culprit_is_out(tab, puzzle, puzzle.opening)

  for step in ["Chalk the lines", "Play"] { tab.click(step) }
  wait(2s)
  for step in ["Pause", "Back to the shop"] { tab.click(step) }
  wait(500ms)
  returned = some_pixels(tab)
  expect tab.is_visible("Play") and are_painted(tab, telltales(job, job.culprit, job.opening), true)
  tab.set_reduced_motion(true)
  tab.reload()
  wait(500ms)
  expect some_pixels(tab) == returned
}

test "the chalk from practice doesn't follow the player back to a job that isn't melted" {
  set_time_limit(120s)
  (tab, job) = (open_shop(), first_puzzle())
  puzzle = practice_puzzle(Choices {}, 9, 0)
  sharpen(tab)
  for step in ["Set 13", "Practice", "Chalk the lines"] { tab.click(step) }
  expect lines_drawn(tab, puzzle, puzzle.opening) >= 2
  tab.click("Back to the shop")
  expect lines_drawn(tab, job, job.opening) == 0 and lines_drawn(tab, puzzle, puzzle.opening) == 0
}

// A grid of pixels, all over the heap.
fn many_pixels(tab: BrowserTab) -> List<(Int, Int, Int)> {
  wait(500ms)
  scale = canvas_scale(tab)
  List.filled_by(120, i => {
    pixel(tab, Point(120.0 + 72.0 * F64(i % 12), 200.0 + 64.0 * F64(i / 12)), scale)
  })
}

test "steps paint the picture at their time, and as many back paint the first one again" {
  set_time_limit(180s)
  (tab, puzzle) = (open_shop(), first_puzzle())
  at_first = many_pixels(tab)
  expect film_time(tab) == "0.00 s"
  step_on(tab, 3)
  expect many_pixels(tab) != at_first and film_time(tab) == "0.75 s" and tab.is_visible("Play")
  expect_just_the_culprit_is_out(tab, puzzle, 0.75)
  for _ in 0..3 { tab.click("Step back") }
  expect many_pixels(tab) == at_first and film_time(tab) == "0.00 s"
}

test "a late set is just as late in a picture that's stepped to, back across the loop's join" {
  set_time_limit(120s)
  (book, seed, puzzle) = job_on(:orbit, :timing)
  tab = open_shop(seed: seed, book: book)
  expect film_time(tab) == "0.49 s"

  // The two quarters before the opening have a lone witness.
  tab.click("Step back")
  wait(500ms)
  expect film_time(tab) == "23.74 s"
  expect_just_the_culprit_is_out(tab, puzzle, puzzle.opening - 0.75)
}

fn numbers(tab: BrowserTab) -> Text { tab.texts(css(".set-number")).join(" ") }

test "the chalk, the bench's words and the sets' numbers all follow the steps" {
  set_time_limit(180s)
  (tab, puzzle) = (open_shop(), first_puzzle())
  sharpen(tab)
  for step in ["Set 13", "Melt the frames", "Chalk the lines"] {
    expect numbers(tab) == ""
    tab.click(step)
  }

  expect numbers(tab) == "7 11 12"
  tab.click("Put the frames back")
  expect numbers(tab) == "7 11 12"
  tab.click("Step on")
  expect chalk_words(tab) == "Follow the chalk to Sets 7 and 11." and numbers(tab) == "7 11"
  expect lines_drawn(tab, puzzle, 0.25) == 2 and lines_drawn(tab, puzzle, 0.0) < 3
  step_on(tab, 6)
  expect chalk_words(tab) == "Follow the chalk to Sets 7 and 12." and numbers(tab) == "7 12"
  expect film_time(tab) == "1.75 s" and lines_drawn(tab, puzzle, 1.75) == 2
  tab.click(css(".reading[aria-pressed=false]"))
  expect film_time(tab) == "1.75 s" and numbers(tab) == "7 12"
  tab.click("Next job")
  expect film_time(tab) == "0.00 s" and numbers(tab) == ""
}

test "sets show their numbers only while the bench names them" {
  set_time_limit(120s)
  tab = open_shop()
  tab.click("Practice")
  steps = [
    ("Chalk the lines", "2 4"),
    ("Chalk the lines", ""),
    ("Chalk the lines", "2 4"),
    ("Play", ""),
    ("Pause", "2 4"),
    ("Back to the shop", ""),
  ]
  for (step, shown) in steps {
    tab.click(step)
    expect numbers(tab) == shown and chalk_words(tab).is_empty() == shown.is_empty()
  }
}

// Where a box on the page lies in the shop window.
fn in_window(tab: BrowserTab, box: BoundingBox) -> Rect {
  (frame, scale) = (tab.bounding_box(canvas), canvas_scale(tab))
  Rect {
    left: (box.x - frame.x) / scale,
    top: (box.y - frame.y) / scale,
    width: box.width / scale,
    height: box.height / scale,
  }
}

// Seed 9's Set 11 has the thinnest frame that a number can go on, with another set beneath it.
test "each number is on its own set and clear of every screen, in a window of any size" {
  set_time_limit(120s)
  (seed, named) = each((9, [7, 11, 12][..]), (21, [6, 10, 11][..]), (123, [5, 9, 11, 12][..]))
  (tab, puzzle) = (open_shop(seed: seed), next_puzzle(Logbook {}, seed))
  click_all(tab, ["Show me which", "Melt the frames", "Chalk the lines"])
  for (width, height) in [(568, 320), (390, 844), (1280, 680), (1920, 1080)] {
    tab.resize(width, height)
    boxes = tab.bounding_boxes(css(".set-number")).map(box => in_window(tab, box))
    expect boxes.size == named.size
    for i, box in boxes {
      expect puzzle.sets[named[i] - 1].cabinet.contains(box.center())
      for set in puzzle.sets {
        (across, down) = set.screen().overlap(box)
        expect min(across, down) < 0.0
      }
    }
  }
}
