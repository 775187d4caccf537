// Hot-air balloons drift over rolling hills, in the morning sun.
import math { pi, tau }
import /site/src/rules/geometry { Point }
import /site/src/rules/shape { Color }
import ./sketch { Sketch, drift }

const sun = Point(400, 400)
const wicker = 0x5d3823
const greens: List<Color> = [0x3f8f86, 0x86c04f, 0x3a8a4c, 0xb4cc4a, 0x276b45, 0x63a845]

pub fn draw(turn: F64) -> Sketch {
  var scene = Sketch {}
  scene.backdrop(0x3d9bd9)
  scene.ripples(0x69bde8, sun, 140, turn / tau * 5.0)
  scene.disc(0xffe27a, sun, 96.0 + 8.0 * (turn * 6.0).sin())
  for row, green in greens {
    n = F64(row)
    phase = turn * F64(2 + row / 2) + n * 2.4
    scene.ground(green, x => 520.0 + n * 58.0 + 44.0 * (x / (105.0 + n * 8.0) + phase).sin())
  }

  scene.glow(28, (edit light) => light.sunburst(0xfffbd9, sun, 14, -turn * 4.0 / 14.0))
  fly(edit scene, balloon(0x7447b8, 0xffd447), turn, Point(0, 250), 0.6)
  fly(edit scene, balloon(0x14607a, 0xfff4dc), turn, Point(940, 240), 0.55)
  fly(edit scene, balloon(0xf27a2c, 0x8d2450), turn, Point(1280, 470), 0.95)
  fly(edit scene, balloon(0xe23c47, 0xfff4dc), turn, Point(560, 350), 1.35)
  scene
}

fn fly(edit scene: Sketch, figure: Sketch, turn: F64, start: Point, scale: F64) {
  bob = turn * 3.0 + start.x
  at = Point(drift(turn, start.x), start.y + 40.0 * bob.sin())
  scene.place(figure, at, scale: scale, angle: 0.05 * bob.cos())
}

// The stripes are ever narrower copies of the envelope, laid over one another.
fn balloon(outer: Color, inner: Color) -> Sketch {
  var figure = Sketch {}
  for side in [-1.0, 1.0] {
    figure.bar(wicker, Point(side * 22.0, 146), Point(side * 15.0, 184), 3)
  }

  figure.polygon(wicker, [(-21, 180), (21, 180), (17, 208), (-17, 208)])
  for i, width in [1.0, 0.82, 0.54, 0.19] {
    color = if i % 2 == 0 { outer } else { inner }
    figure.fill(color, envelope.map(point => Point(point.x * width, point.y)))
  }

  figure
}

const envelope = [Point(24, 150), Point(-24, 150)]
  + List.filled_by(41, i => { geometry.polar(115, pi * (0.78 + 1.44 * F64(i) / 40.0)) })
