// A tall ship rides the swell under a wheeling sunset.
import math { tau }
import /site/src/rules/geometry { Point, polar }
import /site/src/rules/shape { Color }
import ./sketch { Sketch, drift }

const sun = Point(640, 330)
const ink = 0x2b1b3d
const sailcloth = 0x5a2a55
const waters: List<Color> = [0x1b4f7d, 0x1f8a9e, 0x14416e, 0x24949f, 0x0f2f57]

pub fn draw(turn: F64) -> Sketch {
  var scene = Sketch {}
  scene.backdrop(0xe04a52)
  scene.ripples(0xf2794f, sun, 130, turn / tau * 5.0)
  shine(edit scene, turn)
  for row, water in waters {
    if row == 1 { sail(edit scene, turn) }
    if row == 3 { leap(edit scene, turn) }
    scene.ground(0xd9f6ef, x => swell(row, x, turn) - 7.0)
    scene.ground(water, x => swell(row, x, turn))
  }

  scene.glow(22, (edit light) => light.sunburst(0xfff2b8, sun, 15, turn * 5.0 / 15.0))
  scene
}

// Each row of waves runs against the one behind it.
fn swell(row: Int, x: F64, turn: F64) -> F64 {
  n = F64(row)
  phase = x / (84.0 + n * 7.0) + n * 2.0 + turn * (if row % 2 == 0 { 5.0 } else { -4.0 })
  530.0 + n * 62.0 + (20.0 + n * 6.0) * phase.sin()
}

fn shine(edit scene: Sketch, turn: F64) {
  scene.disc(0xffc961, sun, 150.0 + 10.0 * (turn * 6.0).sin(), corners: 64)
  scene.disc(0xfff2b8, sun, 116.0 + 10.0 * (turn * 6.0 + 0.8).sin(), corners: 64)
  for i in 0..6 {
    n = F64(i)
    at = Point(drift(turn, n * 262.0), 200.0 + 60.0 * (turn * 3.0 + n * 2.3).sin())
    scene.place(gull(turn * 20.0 + n * 1.7), at, scale: 0.5 + 0.15 * F64(i % 3))
  }
}

fn sail(edit scene: Sketch, turn: F64) {
  at = Point(470.0 + 220.0 * turn.sin(), 545.0 + 12.0 * (turn * 5.0).sin())
  scene.place(ship, at, angle: 0.1 * (turn * 5.0).cos())
}

fn leap(edit scene: Sketch, turn: F64) {
  for i in 0..4 {
    angle = turn * 5.0 + F64(i) * 2.2
    at = Point(drift(turn, F64(i) * 390.0), 790.0) + polar(165.0, angle)
    scene.place(fish, at, angle: angle + 1.57)
  }
}

fn gull(beat: F64) -> Sketch {
  lift = 24.0 * beat.sin()
  var bird = Sketch {}
  for side in [-1.0, 1.0] {
    tip = (side * 62.0, lift)
    bird.blob(ink, [(0, 8), (0, 8), (0, -4), (side * 26.0, -24), tip, tip, (side * 26.0, -8)])
  }

  bird
}

const ship = build_ship()

fn build_ship() -> Sketch {
  var figure = Sketch {}
  figure.bar(ink, Point(130, -36), Point(235, -72), 6)
  figure.blob(sailcloth, [(84, -236), (84, -236), (180, -160), (226, -76), (226, -76), (140, -66)])
  for (x, top) in [(-100.0, -215.0), (-10.0, -310.0), (80.0, -255.0)] {
    figure.bar(ink, Point(x, 0), Point(x, top - 22.0), 7)
    figure.polygon(0x14416e, [(x, top - 24.0), (x + 44.0, top - 14.0), (x, top - 4.0)])
    yard = top * 0.56
    add_sail(edit figure, x, top + 6.0, yard - 6.0, 30)
    add_sail(edit figure, x, yard + 2.0, -52, 40)
  }

  figure.blob(ink, [
    (-178, -62), (-178, -62), (-90, -26), (80, -24), (178, -52), (178, -52), (130, 70), (-150, 70),
  ])
  for i in 0..6 {
    figure.disc(0xffc961, Point(F64(i) * 44.0 - 112.0, -6), 7, corners: 12)
  }

  figure
}

fn add_sail(edit figure: Sketch, mast: F64, top: F64, foot: F64, half: F64) {
  (left, right, belly) = (mast - half, mast + half, (top + foot) / 2.0)
  figure.blob(sailcloth, [
    (left, top), (left, top), (right, top), (right, top), (right + 28.0, belly),
    (right, foot), (right, foot), (left, foot), (left, foot), (left + 22.0, belly),
  ])
}

const fish = build_fish()

fn build_fish() -> Sketch {
  var figure = Sketch {}
  figure.polygon(0xf2793f, [(-34, 0), (-72, -24), (-60, 2), (-70, 28)])
  figure.polygon(0xf2793f, [(12, -16), (-20, -38), (-18, -10)])
  figure.blob(0xffd76e, [(64, 2), (24, -28), (-20, -18), (-56, 2), (-20, 18), (24, 26)])
  figure.disc(ink, Point(34, -4), 4, corners: 10)
  figure
}
