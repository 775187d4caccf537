import random
import /site/src/channels/channel { Channel }
import ./fault { Fault, Knob }
import ./fixtures { row, set_at, slab }
import ./geometry { Point, Rect, window_height, window_width }
import ./heap { Television }
import ./link { blink }
import ./shape { Shape }

fn slight(knob: Knob) -> Fault { Fault { knob, clicks: -2, step: 2 } }

// Pictures that are drawn by hand, to stand in for a film's.
data Scene { now: List<Shape>, soon: List<Shape>, late: List<Shape>? = none }

// The pictures are given, so the channel isn't looked at.
fn Scene.glimpse(self, sets: [Television], suspect: Int, fault: Fault) -> Glimpse {
  placement = Placement { sets, channel: :sea, suspect, fault }
  Glimpse { placement, now: @now, soon: @soon, late: @late }
}

fn Scene.witnesses(self, sets: [Television], suspect: Int, fault: Fault) -> Set<Int> {
  @glimpse(sets, suspect, fault).witnesses()
}

// A horizon from the row's left end to `right`, which rises by `speed` pixels a second.
fn horizon(
  top: F64 = 100.0,
  right: F64 = 650.0,
  speed: F64 = 50.0,
  color: Int = 0xffffff,
  in_front: List<Shape> = [],
) -> Scene {
  Scene {
    now: [slab(color, -50, right, top)] + in_front,
    soon: [slab(color, -50, right, top - speed * blink)] + in_front,
  }
}

test "a moving outline joins a set to each neighbor that it reaches" {
  expect horizon().witnesses(row, 1, slight(:vertical)) == Set.of([0, 2])
  expect horizon().witnesses(row, 0, slight(:vertical)) == Set.of([1])
  expect horizon(right: 390).witnesses(row, 1, slight(:vertical)) == Set.of([0])
}

test "a link says where an outline leaves the suspect's screen, and where it meets a neighbor's" {
  links = horizon().glimpse(row, 1, slight(:vertical)).links()
  expect links.map(link => (link.witness(), link.here.screen, link.shape)) == [(0, 1, 0), (2, 1, 0)]

  // The horizon is the outline's first edge, and an outline is looked at every 6 px.
  for (end, x) in [
    (links[0].there, 168.0),
    (links[0].here, 232.0),
    (links[1].here, 368.0),
    (links[1].there, 432.0),
  ] {
    expect end.at.x.is_near(x, 3.0) and end.at.y == 100.0
    expect (700.0 * end.place - 50.0).is_near(end.at.x, 0.001)
  }
}

test "an outline that stands still, or slides along itself, is no evidence" {
  slide = each(0.0, 5.0)
  scene = Scene {
    now: [slab(0xffffff, -50, 650, 100)],
    soon: [slab(0xffffff, -50.0 + slide, 650.0 + slide, 100)],
  }

  expect scene.witnesses(row, 1, slight(:vertical)).is_empty()
}

test "an outline that's covered on either screen is no evidence" {
  expect horizon(in_front: [slab(0xff0000, 400, 650, -50)]).witnesses(row, 1, slight(:vertical))
    == Set.of([0])
  expect horizon(in_front: [slab(0xff0000, 200, 400, -50)])
    .witnesses(row, 1, slight(:vertical))
    .is_empty()
}

test "a covered outline is no evidence, even where its cover has an edge in the same place" {
  cover = [slab(0x000080, 400, 650, -50), slab(0xffff00, 400, 650, 100)]
  expect horizon(in_front: cover).witnesses(row, 1, slight(:vertical)) == Set.of([0])
}

test "an outline that's too faint is no evidence" {
  expect horizon(color: 0x0a0a0a).witnesses(row, 1, slight(:vertical)).is_empty()
}

// A still slab across the whole row, whose edge is within half a pixel of the horizon.
data Clutter { color: shape.Color, opacity: shape.Percent, tenths_down: Tenths }
type Tenths = Int where -5 <= it <= 5

fn Clutter.shape(self) -> Shape {
  Shape { ..slab(@color, -50, 650, 100.0 + F64(@tenths_down) / 10.0), opacity: @opacity }
}

// On the right screen, the horizon is either covered or too faint.
test "no still edges, in front or behind, make evidence of an outline that can't be seen" (
  behind: List<Clutter>,
  in_front: List<Clutter>,
  is_covered: Bool,
) {
  cover: List<Shape> = if is_covered { [slab(0x000080, 400, 650, -50)] } else { [] }
  (back, front) = (behind.map(it => it.shape()), cover + in_front.map(it => it.shape()))
  opacity = if is_covered { 100 } else { 5 }
  scene = Scene {
    now: back + [Shape { ..slab(0xffffff, -50, 650, 100), opacity }] + front,
    soon: back + [Shape { ..slab(0xffffff, -50, 650, 99), opacity }] + front,
  }

  expect not scene.witnesses(row, 1, slight(:vertical)).has(2)
  expect scene.witnesses(row, 2, slight(:vertical)).is_empty()
}

test "a horizon shows up a tilt or a delay, but not a sideways shift" {
  expect horizon().witnesses(row, 1, slight(:tilt)).size == 2
  late = Scene { ..horizon(), late: [slab(0xffffff, -50, 650, 105)] }
  expect late.witnesses(row, 1, slight(:timing)).size == 2
  expect horizon().witnesses(row, 1, slight(:horizontal)).is_empty()
}

test "a set that stands apart is no witness" {
  apart = [set_at(0), set_at(200), set_at(440)]
  expect horizon().witnesses(apart, 1, slight(:vertical)) == Set.of([0])
}

test "an outline has to move 4 px a second, either way, with 18 levels between its sides" {
  expect horizon(speed: 4.1).witnesses(row, 1, slight(:vertical)).size == 2
  expect horizon(speed: -4.1).witnesses(row, 1, slight(:vertical)).size == 2
  expect horizon(speed: 3.9).witnesses(row, 1, slight(:vertical)).is_empty()
  expect horizon(color: 0x121212).witnesses(row, 1, slight(:vertical)).size == 2
  expect horizon(color: 0x111111).witnesses(row, 1, slight(:vertical)).is_empty()
}

// These screens begin 20 px down.
test "an outline that's behind the frames, or in the shadow at a screen's edge, is no evidence" {
  expect horizon(top: 10).witnesses(row, 1, slight(:vertical)).is_empty()
  expect horizon(top: 28).witnesses(row, 1, slight(:vertical)).is_empty()
  expect horizon(top: 30).witnesses(row, 1, slight(:vertical)).size == 2
}

// An outline that runs from the middle screen to the right one, and dips out of sight by `dip`
// pixels on the way. It's hidden for 58 px more than twice that.
fn detour(dip: F64) -> Scene {
  corners = [(300.0, 0.0), (390.0, 0.0), (390.0, dip), (410.0, dip), (410.0, 0.0), (500.0, 0.0)]
  outline = corners.map(((x, y)) => Point(x, 100.0 + y)) + [Point(500, 900), Point(300, 900)]
  Scene {
    now: [Shape { color: 0xffffff, outline }],
    soon: [Shape { color: 0xffffff, outline: outline.map(point => point - Point(0, 1)) }],
  }
}

test "an outline that's out of sight for more than 170 px can't be followed" {
  expect detour(50).witnesses(row, 1, slight(:vertical)) == Set.of([2])
  expect detour(60).witnesses(row, 1, slight(:vertical)).is_empty()
}

test "an outline has to be moving on both screens" {
  // This horizon swings about the point where it meets the right screen.
  outline = [Point(-50, 100), Point(432, 100), Point(650, 100), Point(650, 300), Point(-50, 300)]
  soon = [Point(-50, 99.5)] + outline[1..]
  scene = Scene {
    now: [Shape { color: 0xffffff, outline }],
    soon: [Shape { color: 0xffffff, outline: soon }],
  }

  expect scene.witnesses(row, 0, slight(:vertical)) == Set.of([1])
  expect scene.witnesses(row, 1, slight(:vertical)) == Set.of([0])
}

// A zoom moves a horizon by 0.6% of its distance from the screen's center, which is 90.5 px down.
test "a zoom shows only in an outline that passes well clear of the screen's center" {
  expect horizon(top: 106).witnesses(row, 1, slight(:zoom)).is_empty()
  expect horizon(top: 108).witnesses(row, 1, slight(:zoom)).size == 2
  expect horizon(top: 73).witnesses(row, 1, slight(:zoom)).size == 2
}

test "a zoom is about the suspect's own center, and not its neighbor's" {
  lower = set_at(200, top: 50)
  expect horizon(top: 95).witnesses([set_at(0), lower], 0, slight(:zoom)).is_empty()
  expect horizon(top: 95).witnesses([set_at(0), lower], 1, slight(:zoom)) == Set.of([0])
}

test "an upright edge joins a set to those above and below, and shows only a sideways shift" {
  column = [set_at(0), set_at(0, top: 200), set_at(0, top: 400)]
  outline = [Point(100, -50), Point(100, 650), Point(300, 650), Point(300, -50)]
  scene = Scene {
    now: [Shape { color: 0xffffff, outline }],
    soon: [Shape { color: 0xffffff, outline: outline.map(point => point + Point(1, 0)) }],
  }

  expect scene.witnesses(column, 1, slight(:horizontal)) == Set.of([0, 2])
  expect scene.witnesses(column, 1, slight(:vertical)).is_empty()
}

// The middle set's witnesses, if it's late by this many grains and so shows this picture.
fn witnesses_of_late(grains: Int, late: List<Shape>) -> Set<Int> {
  fault = Fault { knob: :timing, clicks: -2, step: grains / 2 }
  Scene { ..horizon(), late }.witnesses(row, 1, fault)
}

test "however fast an outline moves, it has to be out by 1 px at the largest size, and less below" {
  ((grains, least), way) = (each((40, 1.0), (20, 0.5), (8, 0.2), (2, 0.2)), each(-1.0, 1.0))
  for (gap, count) in [(0.0, 0), (least - 0.01, 0), (least + 0.01, 2)] {
    expect witnesses_of_late(grains, [slab(0xffffff, -50, 650, 100.0 + gap * way)]).size == count
  }
}

// The middle screen runs from 220 to 380 px across, and its shadow is 9 px wide.
test "an outline isn't broken if the faulty set's crosses it at the screen's edge, or in the shadow" {
  for (x, sets) in [(210.0, [0, 2][..]), (220.0, [2][..]), (226.0, [2][..]), (378.0, [0][..])] {
    outline = [Point(x - 500.0, 0), Point(x + 500.0, 200), Point(x - 500.0, 900)]
    expect witnesses_of_late(40, [Shape { color: 0xffffff, outline }]) == Set.of(sets)
  }
}

test "an outline isn't broken if another of its color takes its place" {
  moved = slab(0xffffff, -50, 650, 150)
  expect witnesses_of_late(40, [slab(0xffffff, -50, 300, 100), moved]) == Set.of([2])
  expect witnesses_of_late(40, [slab(0xff0000, -50, 300, 100), moved]) == Set.of([0, 2])
}

test "a shift doesn't break a stripe's edge if it brings the next stripe's there" {
  scene = Scene {
    now: horizon().now + [slab(0xffffff, -50, 650, 130)],
    soon: horizon().soon + [slab(0xffffff, -50, 650, 129)],
  }

  for (clicks, count) in [(3, 0), (2, 2), (-3, 2)] {
    expect scene.witnesses(row, 1, Fault { knob: :vertical, clicks, step: 10 }).size == count
  }
}

// Speeds are worked out as if the two pictures were a blink apart.
test "a film's witnesses come from its picture at that moment, and the one a blink later" {
  channel = each(Channel.all)
  var rng = random.new(1)
  sets = heap.stack(edit rng)
  for seconds in [0.0, 7.3, 18.1] {
    scene = Scene {
      now: channel.picture(seconds),
      soon: channel.picture(seconds + blink),
      late: channel.picture(seconds - 0.1),
    }

    for suspect in 0..sets.size {
      fault = slight(:timing)
      expect witnesses(Placement { sets, channel, suspect, fault }, seconds)
        == scene.witnesses(sets, suspect, fault)
    }
  }
}

// A film ends on the picture that it starts with, though its rays and spokes have changed places.
test "a film's starting again gives no set a second witness" {
  var rng = random.new(7)
  sets = heap.stack(edit rng)
  placement = Placement { sets, channel: :fair, suspect: each(0, 1), fault: slight(:horizontal) }
  expect witnesses(placement, each(0.0, loop_seconds - 0.000001)).size == 1
}

// These glimpses follow on from each other, so a jump anywhere in the film would fall within one.
test "nothing in the window jumps within a glimpse, so every speed is a real one" {
  set_time_limit(120s)
  placement = Placement { sets: row, channel: each(Channel.all), suspect: 1, fault: slight(:zoom) }
  window = Rect { left: 0, top: 0, width: window_width, height: window_height }
  for step in 0..1200 {
    glimpse = Glimpse(placement, (F64(step) + 0.5) * blink)
    for i, shape in glimpse.now {
      for corner, at in shape.outline {
        if window.contains(at) {
          expect (glimpse.soon[i].outline[corner] - at).length() < 10.0
        }
      }
    }
  }
}
