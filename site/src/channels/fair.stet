// A big wheel turns above the tents, while searchlights sweep the night.
import math { tau }
import /site/src/rules/geometry { Point, polar }
import /site/src/rules/shape { Color }
import ./sketch { Sketch }

const hub = Point(540, 450)
const radius = 300.0
const ivory = 0xfff0d0
const paints: List<Color> = [0xff5d73, 0xffc53d, 0x4fdcc0]

pub fn draw(turn: F64) -> Sketch {
  var scene = Sketch {}
  scene.backdrop(0x0d1f45)
  scene.ripples(0x1b3f74, hub, 150, turn / tau * 5.0)
  scene.stars(turn)
  for foot in [380.0, 700.0] { scene.bar(0xc2417f, hub, Point(foot, 880), 22) }

  // Half a turn of the wheel brings each cabin to where another of its color was.
  spin_wheel(edit scene, turn / 2.0)
  scene.ground(0x2a1240, x => 846.0 + 10.0 * (x / 130.0).sin())
  scene.place(tent, Point(130, 870))
  scene.place(tent, Point(950, 870), scale: 0.85)
  scene.glow(20, (edit light) => {
    for i in 0..6 {
      n = F64(i)
      angle = -1.2 - n * 0.15 + 0.3 * (turn * 2.0 + n * 2.4).sin()
      light.beam(0xb5f1ff, Point(n * 216.0, 1120), angle, 0.06)
    }
  })

  scene
}

fn spin_wheel(edit scene: Sketch, angle: F64) {
  scene.ring(0xff9a5c, hub, 176, 186)
  scene.ring(ivory, hub, radius - 7.0, radius + 7.0)
  ends = List.filled_by(12, i => hub + polar(radius, angle + tau * F64(i) / 12.0))
  for end in ends { scene.bar(ivory, hub, end, 7) }
  for i, end in ends {
    scene.place(cabin(paints[i % 3]), end, angle: 0.1 * (angle * 16.0).sin())
  }

  scene.disc(0xffc53d, hub, 42)
  scene.radial(0xc2417f, hub, 60, at => 22.0 + 8.0 * ((at - angle) * 6.0).cos())
}

fn cabin(paint: Color) -> Sketch {
  var figure = Sketch {}
  figure.polygon(0xfff7dd, [(-26, 18), (26, 18), (28, 46), (-28, 46)])
  figure.bar(paint, Point(0, 10), Point(0, 50), 5)
  figure.blob(paint, [(-38, 22), (-38, 22), (0, -12), (38, 22), (38, 22)])
  figure.blob(paint, [(-35, 42), (-35, 42), (35, 42), (35, 42), (32, 78), (-32, 78)])
  figure
}

const tent = build_tent()

fn build_tent() -> Sketch {
  var figure = Sketch {}
  figure.polygon(0xffc53d, [(-2, -190), (-2, -236), (42, -222), (2, -210), (2, -190)])
  for stripe in 0..7 {
    left = F64(stripe) * 36.0 - 126.0
    right = left + 36.0
    color = if stripe % 2 == 0 { 0xe23d5b } else { ivory }
    figure.polygon(color, [(0, -195), (right * 1.1, -90), (right, 0), (left, 0), (left * 1.1, -90)])
  }

  figure
}
