// The chalk lines that draw the evidence. They're worked out from the film alone, so no knob can
// move them.
import ./broken { break_per_grain }
import ./evidence { witnesses }
import ./geometry { Point, Rect }
import ./glimpse { Glimpse }
import ./link { Link }
import ./puzzle { Puzzle }
import ./seen { is_seen, is_seen_moving }
import ./shape { Shape, corner, point_at, stretch, uncut_stretches_join }

// At each end, a line goes on across the screen for as long as its outline can be seen there, up
// to this many strides of this many pixels.
const most_strides = 10
const stride = 6.0

// A line is better to look at if it goes this far at both ends,
const fair_strides = 4

// and if each grain of the fault knocks its outline this many pixels away.
const fair_break = 0.3

// The points run between two places on an outline.
pub data ChalkLine { witness: Int, from: F64, to: F64, points: List<Point> }

// One line for each witness in this picture, in the order of their sets.
pub fn lines(puzzle: Puzzle, seconds: F64) -> List<ChalkLine> {
  claim if witnesses(puzzle.placement(), seconds) returns found {
    every set: Int {
      found.has(set) == (any line in result { line.witness == set })
    }
  }

  claim are_in_order(result)
  claim every line in result { line.is_true(Glimpse(puzzle.placement(), seconds)) }

  lines_in(Glimpse(puzzle.placement(), seconds))
}

// So no set has two.
spec fn are_in_order(found: [ChalkLine]) -> Bool {
  every later in 0..found.size {
    every earlier in 0..later { found[earlier].witness < found[later].witness }
  }
}

// The line is a stretch of an outline that makes its set a witness, and takes no cut.
spec fn ChalkLine.is_true(self, glimpse: Glimpse) -> Bool {
  any link in glimpse.links() {
    glimpse.tells(link, @witness) and @follows(link, glimpse.now)
  }
}

spec fn ChalkLine.follows(self, link: Link, picture: [Shape]) -> Bool {
  0 <= link.shape < picture.size
    and identical(@points, stretch(picture[link.shape].outline, @from, @to))
    and picture[link.shape].is_uncut(@from, @to)
}

fn lines_in(glimpse: Glimpse) -> List<ChalkLine> {
  claim every set: Int {
    (any line in result { line.witness == set }) == glimpse.has_witness(set)
  }

  claim are_in_order(result)
  claim every line in result { line.is_true(glimpse) }

  links = glimpse.links()
  var found = List<ChalkLine>()
  for set in 0..glimpse.placement.sets.size {
    invariant every line in found { line.witness < set and line.is_true(glimpse) }

    invariant every link in links {
      if link.witness() < set and is_seen_moving(link, glimpse.now) {
        any line in found { line.witness == link.witness() }
      }
    }

    if best_line(set, links, glimpse) is some(line) { found.push(line) }
  }

  found
}

fn best_line(set: Int, links: [Link], glimpse: Glimpse) -> ChalkLine? {
  proved require every link in links { link.is_uncut(glimpse.now) }
  claim (result is not none) == (any link in links { glimpse.tells(link, set) })
  claim if result is some(line) {
    line.witness == set
      and (any link in links { glimpse.tells(link, set) and line.follows(link, glimpse.now) })
  }

  links
    .filter(link => link.witness() == set and is_seen_moving(link, glimpse.now))
    .map(link => follow(link, glimpse))
    .min_by(it => it.flaws)
    .map(it => it.line)
}

// The flaws are yes or no, worst first. A finer score would have the chalk flicker between outlines
// that are about as good.
data Trace { line: ChalkLine, flaws: (Bool, Bool) }

fn follow(link: Link, glimpse: Glimpse) -> Trace {
  proved require link.is_uncut(glimpse.now)
  claim result.line.witness == link.there.screen and result.line.follows(link, glimpse.now)

  (picture, sets) = (glimpse.now, glimpse.placement.sets)
  shape = picture[link.shape]
  (first, last) = link.ends()
  (from, back) = reach(picture, link.shape, first.place, -1.0, sets[first.screen].screen())
  (to, on) = reach(picture, link.shape, last.place, 1.0, sets[last.screen].screen())
  proof uncut_stretches_join(shape, from, first.place, last.place)
  proof uncut_stretches_join(shape, from, last.place, to)
  points = stretch(shape.outline, from, to)
  is_faint = break_per_grain(link, glimpse.placement) < fair_break
  Trace {
    flaws: (min(back, on) < fair_strides, is_faint),
    line: ChalkLine { witness: link.witness(), from, to, points },
  }
}

// Goes along an outline from a place on a screen, forward if `way` is 1 and back if it's -1.
// Returns the place where it stops, and how many strides that took.
fn reach(picture: [Shape], shape: Int, start: F64, way: F64, screen: Rect) -> (F64, Int) {
  claim identical(result.0, start)
    or (if way > 0.0 {
      picture[shape].is_uncut(start, result.0)
    } else {
      picture[shape].is_uncut(result.0, start)
    })

  outline = picture[shape].outline
  (height, margin) = (point_at(outline, start).y, stride * F64(most_strides + 1))
  band = picture.map(it => it.between(height - margin, height + margin))
  var place = start
  for strides in 0..most_strides {
    next = step(outline, place, way)
    (from, to) = if way > 0.0 { (start, next) } else { (next, start) }
    if not picture[shape].is_uncut(from, to) { return (place, strides) }
    at = point_at(outline, next)
    normal = (corner(outline, next.floor() + 1.0) - corner(outline, next)).normal()
    if not screen.contains(at) or not is_seen(band, shape, at, normal) { return (place, strides) }

    place = next
  }

  (place, most_strides)
}

// The place that's one stride further along an outline.
fn step(outline: [Point], start: F64, way: F64) -> F64 {
  var place = start, left = stride
  loop {
    next = if way > 0.0 { place.floor() + 1.0 } else { place.ceil() - 1.0 }
    length = (point_at(outline, next) - point_at(outline, place)).length()
    if length > left { return place + (next - place) * left / length }
    (place, left) = (next, left - length)
  }
}
