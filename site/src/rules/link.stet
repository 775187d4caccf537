// Follows an outline from one screen to another, behind the frames.
import ./geometry { Point, Rect }
import ./shape { Shape }

// The walk along an outline looks at it about this often, in pixels, so no screen is stepped over.
const pace = 6.0

// An outline's speed comes from two pictures that are this many seconds apart, which is too short
// a time for its motion to bend.
pub const blink = 0.02

// The eye can't follow an outline that's behind the frames for more than this many pixels.
pub const longest_hidden = 170.0

// A point of an outline, on a screen. Its `place` counts the corners before it, and the part of an
// edge. Only its speed along `normal`, at right angles to the outline, can be seen.
pub data Sighting { screen: Int, place: F64, at: Point, normal: Point, speed: F64 }

// A stretch of a shape's outline that runs behind the frames, between the suspect's screen, which
// is `here`, and a neighbor's.
pub data Link { shape: Int, here: Sighting, there: Sighting }

pub fn Link.witness(self) -> Int { @there.screen }

// Its two sightings, in the order that the outline comes to them.
pub fn Link.ends(self) -> (Sighting, Sighting) {
  if @here.place < @there.place { (@here, @there) } else { (@there, @here) }
}

pub fn Link.is_uncut(self, picture: [Shape]) -> Bool {
  (first, last) = @ends()
  0 <= @shape < picture.size and picture[@shape].is_uncut(first.place, last.place)
}

// Walks along an outline. Each time that it passes from one screen to another, this gives the last
// sighting on the first and the first on the second. It skips what lies outside `nearby`.
pub fn crossings(
  outline: [Point],
  soon: [Point],
  screens: [Rect],
  nearby: Rect,
) -> List<(Sighting, Sighting)> {
  claim every pair in result { pair.0.screen != pair.1.screen }

  var found = List<(Sighting, Sighting)>(), latest: Sighting? = none, hidden = 0.0
  for corner, from in outline {
    next = (corner + 1) % outline.size
    edge = outline[next] - from
    length = edge.length()
    if not nearby.inset(-length).contains(from) {
      latest = none
      continue
    }

    paces = (length / pace).ceil()
    for step in 0..paces.to_int_clamped() {
      part = (F64(step) + 0.5) / paces
      at = from + edge * part
      hidden += length / paces
      if not nearby.contains(at) { continue }
      screen = screens.find_where(screen => screen.contains(at)) else continue
      normal = edge.normal()
      moved = soon[corner] + (soon[next] - soon[corner]) * part - at
      speed = moved.along(normal) / blink
      sighting = Sighting { screen, place: F64(corner) + part, at, normal, speed }
      if latest is some(before) and before.screen != screen and hidden <= longest_hidden {
        found.push((before, sighting))
      }

      (latest, hidden) = (sighting, 0.0)
    }
  }

  found
}
