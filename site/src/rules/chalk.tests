import /site/src/channels/channel { Channel }
import ./fault { Fault, Kind, sizes }
import ./fixtures { is_ring, polygon, rim_corners, row, slab }
import ./placement { Placement }
import ./logbook { Logbook }
import ./playhead { Playhead }
import ./practice { Choices, practice_puzzle }
import ./puzzle { deal, next_puzzle }
import ./shape { brightness, color_at }

fn chalked(seed: Int, seconds: F64? = none) -> List<Int> {
  puzzle = next_puzzle(Logbook {}, seed)
  lines(puzzle, seconds else puzzle.opening).map(line => line.witness + 1)
}

expect chalked(9) == [7, 11, 12]
expect chalked(9, seconds: 12.0) == [7, 12]
expect chalked(123) == [5, 9, 11, 12]

// The wave to Set 8 is so level that a shift sideways leaves it true at the screen's edge.
expect chalked(21) == [6, 10, 11]

// The middle set's lines, in a picture that's rising.
fn lines_of(picture: List<Shape>) -> List<ChalkLine> {
  soon = picture.map(it => Shape { ..it, outline: it.outline.map(at => at - Point(0, 1)) })
  fault = Fault { knob: :vertical, clicks: 2, step: 1 }
  placement = Placement { sets: row, channel: :sea, suspect: 1, fault }
  lines_in(Glimpse { placement, now: picture, soon })
}

// Whether a line runs level between two places, give or take half of the 6 px between sightings.
fn runs(line: ChalkLine, from: F64, to: F64, y: F64) -> Bool {
  across = line.points.map(at => at.x).sorted()
  line.points.all(at => at.y == y)
    and across[0].is_near(from, 3.0)
    and across[across.size - 1].is_near(to, 3.0)
}

test "a line goes about 70 px into each screen, wherever its outline starts and ends" {
  ends = [(300.0, 100.0), (650.0, 100.0), (650.0, 300.0), (-50.0, 300.0), (-50.0, 100.0)]
  found = lines_of([each(slab(0xffffff, -50, 650, 100), polygon(0xffffff, ends))])
  expect found.map(line => line.witness) == [0, 2]
  expect runs(found[0], 108, 292, 100) and runs(found[1], 308, 492, 100)
}

test "a line stops where its outline goes behind something" {
  found = lines_of([slab(0xffffff, 210, 650, 100), slab(0xff0000, 460, 650, -50)])
  expect found.size == 1 and runs(found[0], 308, 457, 100)
}

test "of a witness's outlines, the chalk takes one that can be seen for a fair way" {
  (cut_short, cover) = (slab(0xffffff, 210, 650, 60), slab(0xffffff, 440, 650, -50))
  found = lines_of([cut_short, cover, slab(0x0000ff, 210, 650, 120)])
  expect found.size == 1 and runs(found[0], 308, 492, 120)
}

test "of a witness's outlines, the chalk takes one that the fault plainly breaks" {
  steep = polygon(0xffffff, [
    (210, 140), (345, 140), (371, 20), (420, 100), (650, 100), (650, 300), (210, 300),
  ])
  found = lines_of([steep, slab(0x0000ff, 210, 650, 145)])
  expect lines_of([steep]).size == 1 and found.size == 1 and runs(found[0], 308, 492, 145)
}

// A horizon whose outline goes into its shape and out again, as a ring's does.
fn slit(x: F64) -> Shape {
  corners = [
    (210.0, 60.0),
    (x, 60.0),
    (x, 62.0),
    (x, 60.0),
    (650.0, 60.0),
    (650.0, 300.0),
    (210.0, 300.0),
  ]
  Shape { ..polygon(0xffffff, corners), cuts: [1, 2] }
}

test "an outline that takes a cut behind the frames makes no witness, and has no line" {
  found = lines_of([slit(400), slab(0x0000ff, 210, 650, 120)])
  expect lines_of([slit(400)]).is_empty() and found.size == 1 and runs(found[0], 308, 492, 120)
}

test "a line stops short of a cut on either screen, even one that a stride would pass over" {
  (left, right) = (lines_of([slit(341)]), lines_of([slit(459)]))
  expect left.size == 1 and runs(left[0], 344, 492, 60)
  expect right.size == 1 and runs(right[0], 308, 456, 60)
}

fn distance(at: Point, from: Point, to: Point) -> F64 {
  edge = to - from
  part = if from == to { 0.0 } else { ((at - from).along(edge) / edge.along(edge)).clamp(0.0, 1.0) }
  (from + edge * part - at).length()
}

fn lies_on(shape: Shape, at: Point) -> Bool {
  for i, from in shape.outline {
    if distance(at, from, shape.outline[(i + 1) % shape.outline.size]) < 0.001 { return true }
  }

  false
}

// Whether the picture's brightness changes within half a pixel of here.
fn is_on_an_edge(picture: [Shape], at: Point) -> Bool {
  levels = List.filled_by(16, i => {
    brightness(color_at(picture, at + geometry.polar(0.25, F64(i) * 0.3927)))
  })

  levels.any(level => (level - levels[0]).abs() >= 9)
}

test "all through a film, each witness has one line, along one outline from its screen to the fault" {
  set_time_limit(120s)
  (channel, kind) = (each(Channel.all), each(Kind.all))
  puzzle = deal(Int(channel) * 10 + Int(kind), channel, kind, 12)
  for tick in 0..40 {
    seconds = F64(tick) * 0.61
    (picture, drawn) = (channel.picture(seconds), lines(puzzle, seconds))
    found = witnesses(puzzle.placement(), seconds)
    expect drawn.map(line => line.witness) == List.filled_by(13, i => i).filter(i => found.has(i))
    for line in drawn {
      points = line.points
      middles = List.filled_by(points.size - 1, i => (points[i] + points[i + 1]) / 2.0)
      expect picture.any(shape => (points + middles).all(at => lies_on(shape, at)))

      ends = [points[0], points[points.size - 1]]
      for set in [line.witness, puzzle.culprit] {
        expect ends.any(end => puzzle.sets[set].screen().contains(end))
      }

      expect ends.all(end => is_on_an_edge(picture, end))
    }
  }
}

// The time of each picture that steps reach, once round the film.
fn lap(puzzle: Puzzle) -> List<F64> {
  var times: List<F64> = [puzzle.opening], at = Playhead(puzzle.opening).stepped(puzzle, :on)
  while at.seconds() != puzzle.opening {
    times.push(at.seconds())
    at = at.stepped(puzzle, :on)
  }

  times
}

// A line's points, half a pixel apart or less, from where it comes onto the faulty screen until
// it's clear of the shadow there.
fn entrance(puzzle: Puzzle, line: ChalkLine) -> List<Point> {
  screen = puzzle.sets[puzzle.culprit].screen()
  points = if screen.contains(line.points[0]) { line.points.reversed() } else { line.points }
  var found = List<Point>()
  for i in 1..points.size {
    edge = points[i] - points[i - 1]
    paces = (edge.length() * 2.0).ceil()
    for pace in 0..paces.to_int_clamped() {
      at = points[i - 1] + edge * F64(pace) / paces
      if screen.inset(9).contains(at) { return found }
      if screen.contains(at) { found.push(at) }
    }
  }

  found
}

// What the faulty set shows. This is worked out from the units that the page gives, and not by the
// code that finds the evidence.
fn as_found(puzzle: Puzzle, seconds: F64) -> List<Shape> {
  (fault, center) = (puzzle.fault, puzzle.sets[puzzle.culprit].screen().center())
  grains = F64(fault.clicks * fault.step)
  lead = if fault.knob == :timing { grains * 0.025 } else { 0.0 }
  puzzle.channel.picture(seconds + lead).map(shape => Shape {
    ..shape,
    outline: shape.outline.map(at => match fault.knob {
      :horizontal => at + Point(grains, 0)
      :vertical => at - Point(0, grains)
      :zoom => center + (at - center) * (1.0 + grains * 0.006)
      :tilt => center + (at - center).turned((grains * 0.4).to_radians())
      :timing => at
    }),
  })
}

// How close a line's entrance comes to any outline of its color in the faulty set, up to 2 px.
fn real_break(puzzle: Puzzle, seconds: F64, line: ChalkLine) -> F64 {
  chalked = puzzle.channel.picture(seconds)
      .first_where(it => line.points.all(at => lies_on(it, at)))
    else panic("a line is on an outline")
  points = entrance(puzzle, line)
  expect not points.is_empty()
  var least = 2.0
  for shape in as_found(puzzle, seconds) {
    if shape.color != chalked.color { continue }
    for i, from in shape.outline {
      to = shape.outline[(i + 1) % shape.outline.size]
      if distance(points[0], from, to) > 2.0 + F64(points.size) { continue }
      for at in points { least = min(least, distance(at, from, to)) }
    }
  }

  least
}

// The sun swells and shrinks, so a second ago its rim can have been just where it is now.
test "the sun's rim isn't chalked where it runs true into a set that's a second late" {
  set_time_limit(120s)
  puzzle = practice_puzzle(Choices { kind: :timing }, 56, 1)
  for seconds in lap(puzzle) {
    drawn = lines(puzzle, seconds)
    expect drawn.size >= 2
    for line in drawn { expect real_break(puzzle, seconds, line) >= 1.0 }
  }
}

test "every paused picture has two lines, and the fault really breaks each one's outline" {
  set_time_limit(120s)
  (channel, kind) = (each(Channel.all), each(Kind.all))
  seed = Int(channel) * 4 + Int(kind)
  size = each(40, sizes[1 + seed % 9])
  puzzle = deal(seed + size * 100, channel, kind, size)
  for seconds in lap(puzzle) {
    drawn = lines(puzzle, seconds)
    expect drawn.size >= 2
    for line in drawn {
      expect real_break(puzzle, seconds, line) >= max(F64(size) / 40.0, 0.2)
    }
  }
}

// A ring is crossed where its outside ends and its inside begins, and where its outline closes.
fn crosses_a_ring(picture: [Shape], line: ChalkLine) -> Bool {
  for shape in picture {
    if not is_ring(shape) { continue }
    for (outside, inside) in [(0, 2 * rim_corners - 1), (rim_corners - 1, rim_corners)] {
      (from, to) = (shape.outline[outside], shape.outline[inside])
      for i in 1..line.points.size {
        (a, b) = (line.points[i - 1], line.points[i])
        if (b - a).length() > 0.01 and [a, b].all(at => distance(at, from, to) < 0.001) {
          return true
        }
      }
    }
  }

  false
}

// The last two have had a witness that only a cut joined to the faulty set: on a ripple, and where
// the halves of the planet's rings meet.
test "no line crosses from one edge of a ring to the other" {
  set_time_limit(120s)
  puzzle = match each(0..4) {
    0 => practice_puzzle(Choices { kind: :timing, channel: :balloons }, 25, 2)
    1 => practice_puzzle(Choices { channel: :orbit }, 39, 1)
    2 => deal(647, :fair, :scale, 30)
    else => deal(81, :orbit, :position, 2)
  }

  for seconds in lap(puzzle) {
    (picture, drawn) = (puzzle.channel.picture(seconds), lines(puzzle, seconds))
    expect drawn.size >= 2 and not drawn.any(line => crosses_a_ring(picture, line))
  }
}
