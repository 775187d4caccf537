// Decides where a fault could be seen, by following the film's outlines from screen to screen.
import /site/src/channels/channel { loop_seconds }
import ./distortion { Distortion }
import ./fault { Fault, Knob }
import ./geometry { Point, Rect, Segment }
import ./heap { are_neighbors }
import ./placement { Placement }
import ./shape { Shape, brightness, color_at, stretch }

// The film is examined about four times a second, and a third of those moments may have a lone
// witness. The count is prime, so they don't keep catching a repeating motion in the same poses.
pub const moments = List.filled_by(97, i => loop_seconds * F64(i) / 97.0)
const most_thin_moments = 32

// What an outline needs, to count as evidence.
const least_speed = 4.0       // It moves sideways by this many pixels a second.
const least_contrast = 18     // Its two sides differ this much in brightness.
const longest_hidden = 170.0  // It runs behind the frames for no more than this many pixels.
const least_break = 0.1       // By its slope and speed, each grain moves it this many pixels.

// Slope and speed only hold for a short way, so the fault as found also has to leave a real gap. In
// pixels, that's 1 at the largest size and in proportion below it, but never under 0.2.
fn least_gap(fault: Fault) -> F64 { max(F64(fault.size()) / 40.0, 0.2) }

// A screen's edge is rounded and in shadow, so an outline has to be further in than this.
const screen_edge = 9.0
const pace = 6.0
const blink = 0.02

// Whether this fault in this set would show. There has to be a witness at every
// moment, and at least two at once for most of the film.
pub fn has_evidence(placement: Placement) -> Bool {
  spec times = promised_moments()
  claim result
    == ((every time in times { witnesses(placement, time).size >= 1 })
      and times.count(time => witnesses(placement, time).size < 2) <= 32)

  prove identical(moments[..], times)
  var thin_moments = 0
  for i, seconds in moments {
    invariant thin_moments == moments[..i].count(time => witnesses(placement, time).size < 2)

    count = witnesses(placement, seconds).size
    if count < 2 { thin_moments += 1 }
    if count == 0 or thin_moments > most_thin_moments { return false }
  }

  true
}

// The first moment that has two witnesses. A lone one shows that two sets disagree, but not which
// of them is wrong.
pub fn first_clear_moment(placement: Placement) -> F64? {
  claim if has_evidence(placement) { result is not none }
  claim if result is some(time) { witnesses(placement, time).size >= 2 }

  prove identical(moments[..], promised_moments())
  moments.first_where(time => witnesses(placement, time).size >= 2)
}

// The README's 97 moments, spread evenly over 24 seconds. This shares nothing with `moments`, so a
// slip there can't change what's claimed.
pub spec fn promised_moments() -> [F64] { range_list(0, 97).map(i => 24.0 * F64(i) / 97.0) }

claim loop_seconds == 24.0

// The first moment is at 0 s, so this holds across the join each time that the film comes round.
pub proof fn a_moment_is_never_far_behind(now: F64) {
  require 0.0 <= now <= 24.0
  claim any time in promised_moments() { now - 0.25 < time <= now }

  spec times = promised_moments()
  spec latest = times.find_last_where(time => time <= now) else 0
  prove times[latest] <= now
  prove latest == 96 or now < times[latest + 1]
  prove now - 0.25 < times[latest]
}

// The neighbors that a telling outline joins to the suspect, at one moment of the film.
pub fn witnesses(placement: Placement, seconds: F64) -> Set<Int> {
  claim every set in result { placement.is_neighbor(set) }
  claim every set: Int {
    result.has(set) == Glimpse(placement, seconds).has_witness(set)
  }

  Glimpse(placement, seconds).witnesses()
}

// A placement's picture, and the same one a blink later. If its suspect is late, that set shows
// `late` instead.
pub data Glimpse {
  placement: Placement,
  now: List<Shape>,
  soon: List<Shape>,
  late: List<Shape>? = none,
}

pub fn Glimpse.new(placement: Placement, seconds: F64) -> Glimpse {
  claim identical(result.placement, placement)

  (channel, lead) = (placement.channel, distortion.as_found(placement.fault).lead)
  Glimpse {
    placement,
    now: channel.picture(seconds),
    soon: channel.picture(seconds, later: blink),
    late: if lead != 0.0 { channel.picture(seconds + lead) } else { none },
  }
}

pub spec fn Glimpse.has_witness(self, set: Int) -> Bool {
  any link in @links() { link.tells(set, @now) }
}

fn Glimpse.witnesses(self) -> Set<Int> {
  claim every set in result { @placement.is_neighbor(set) }
  claim every set: Int { result.has(set) == @has_witness(set) }

  links = @links()
  var found = Set<Int>()
  for i, link in links {
    invariant every set: Int {
      found.has(set) == (any before in links[..i] { before.tells(set, @now) })
    }

    if not found.has(link.witness()) and link.is_seen_moving(@now) { found.add(link.witness()) }
  }

  found
}

// A stretch of a shape's outline that runs behind the frames, between the suspect's screen, which
// is `here`, and a neighbor's.
pub data Link { shape: Int, here: Sighting, there: Sighting }

pub fn Link.witness(self) -> Int { @there.screen }

// The places on its outline where it starts and ends.
pub fn Link.span(self) -> (F64, F64) {
  if @here.place < @there.place { (@here.place, @there.place) } else { (@there.place, @here.place) }
}

pub fn Link.is_uncut(self, picture: [Shape]) -> Bool {
  (start, end) = @span()
  0 <= @shape < picture.size and picture[@shape].is_uncut(start, end)
}

// Whether this link makes that set a witness.
pub spec fn Link.tells(self, set: Int, picture: [Shape]) -> Bool {
  @there.screen == set and @is_seen_moving(picture)
}

// The links that the fault would break, whether or not they can be seen.
pub fn Glimpse.links(self) -> List<Link> {
  claim every link in result {
    link.here.screen == @placement.suspect and @placement.is_neighbor(link.there.screen)
  }

  claim every link in result { link.is_uncut(@now) }

  Placement { sets, suspect, fault, .. } = @placement
  screens = sets.map(set => set.screen().inset(screen_edge))
  nearby = screens[suspect].inset(-longest_hidden)
  var found = List<Link>()
  for i, shape in @now {
    for (a, b) in crossings(shape.outline, @soon[i].outline, screens, nearby) {
      (here, there) = if a.screen == suspect { (a, b) } else { (b, a) }
      link = Link { shape: i, here, there }
      is_link = here.screen == suspect
        and are_neighbors(sets[suspect], sets[there.screen])
        and here.break_by(fault.knob, screens[suspect].center()) >= least_break
        and link.is_uncut(@now)
        and @is_broken(link)
      if is_link { found.push(link) }
    }
  }

  found
}

// Whether the faulty set leaves a gap in this link, from its screen's edge to where the link is
// sighted. The eye would join it to any outline of its own color, so the gap has to be clear of
// all.
fn Glimpse.is_broken(self, link: Link) -> Bool {
  (screen, fault) = (@placement.sets[@placement.suspect].screen(), @placement.fault)
  (shape, found) = (@now[link.shape], distortion.as_found(fault))
  (start, end) = link.span()
  points = stretch(shape.outline, start, end)

  // Taking the link back into the film is far quicker than distorting the whole picture.
  gap = least_gap(fault) / found.scale
  for i in 1..points.size {
    piece = Segment { from: points[i - 1], to: points[i] }.within(screen) else continue
    source = Segment {
      from: found.undo(piece.from, screen.center()),
      to: found.undo(piece.to, screen.center()),
    }

    for other in @late else @now {
      if other.color == shape.color and other.comes_near(source, gap) { return false }
    }
  }

  true
}

pub fn Link.is_seen_moving(self, picture: [Shape]) -> Bool {
  @here.is_seen_moving(picture, @shape) and @there.is_seen_moving(picture, @shape)
}

// A point of an outline, on a screen. Its `place` counts the corners before it, and the part of an
// edge. Only its speed along `normal`, at right angles to the outline, can be seen.
pub data Sighting { screen: Int, place: F64, at: Point, normal: Point, speed: F64 }

// Walks along an outline. Each time that it passes from one screen to another, this gives the last
// sighting on the first and the first on the second. It skips what lies outside `nearby`.
fn crossings(
  outline: [Point],
  soon: [Point],
  screens: [Rect],
  nearby: Rect,
) -> List<(Sighting, Sighting)> {
  claim every pair in result { pair.0.screen != pair.1.screen }

  var found = List<(Sighting, Sighting)>(), latest: Sighting? = none, hidden = 0.0
  for corner, from in outline {
    next = (corner + 1) % outline.size
    edge = outline[next] - from
    length = edge.length()
    if not nearby.inset(-length).contains(from) {
      latest = none
      continue
    }

    paces = (length / pace).ceil()
    for step in 0..paces.to_int_clamped() {
      part = (F64(step) + 0.5) / paces
      at = from + edge * part
      hidden += length / paces
      if not nearby.contains(at) { continue }
      screen = screens.find_where(screen => screen.contains(at)) else continue
      normal = Point(-edge.y, edge.x) / length
      moved = soon[corner] + (soon[next] - soon[corner]) * part - at
      speed = moved.along(normal) / blink
      sighting = Sighting { screen, place: F64(corner) + part, at, normal, speed }
      if latest is some(before) and before.screen != screen and hidden <= longest_hidden {
        found.push((before, sighting))
      }

      (latest, hidden) = (sighting, 0.0)
    }
  }

  found
}

fn Sighting.is_seen_moving(self, picture: [Shape], shape: Int) -> Bool {
  @speed.abs() >= least_speed and is_seen(picture, shape, @at, @normal)
}

// The two sides have to differ because of `shape`, whose outline this is. Where it's covered or
// faint, they may still differ because another edge runs through the same place.
pub fn is_seen(picture: [Shape], shape: Int, at: Point, normal: Point) -> Bool {
  seen = contrast(picture, at, normal)
  seen.abs() >= least_contrast
    and (seen - contrast(picture, at, normal, without: shape)).abs() >= least_contrast
}

fn contrast(picture: [Shape], at: Point, normal: Point, without: Int? = none) -> Int {
  aside = normal * 0.25
  brightness(color_at(picture, at + aside, without: without))
    - brightness(color_at(picture, at - aside, without: without))
}

// How many pixels each grain of a fault would knock the outline out of line, if it were straight
// and kept its speed. A fault that slides an outline along itself leaves no trace, as with a
// horizon that's shifted sideways.
pub fn Sighting.break_by(self, knob: Knob, center: Point) -> F64 {
  one_grain = Distortion(other => if other == knob { 1.0 } else { 0.0 })
  ((one_grain.apply(@at, center) - @at).along(@normal) + @speed * one_grain.lead).abs()
}
