// A rocket circles a ringed planet, in the light of a turning galaxy.
import math { pi, tau }
import /site/src/rules/geometry { Point, polar }
import ./sketch { Sketch }

const hub = Point(540, 470)

pub fn draw(turn: F64) -> Sketch {
  var scene = Sketch {}
  scene.backdrop(0x15103a)
  scene.ripples(0x3d3194, hub, 150, turn / tau * 6.0)
  scene.glow(24, (edit light) => light.sunburst(0xe468c8, hub, 14, -turn * 5.0 / 14.0))
  scene.stars(turn)

  center = hub + polar(50, turn * 3.0)
  scene.place(planet, center, angle: -0.35 + 0.22 * (turn * 3.0).sin())
  scene.place(moon, hub + polar(390, 2.0 - turn), angle: turn * 2.0)
  scene.place(moon, hub + polar(330, 5.5 - turn), scale: 0.6)
  scene.place(rocket(turn), hub + polar(275, turn * 2.0 + 3.0), angle: turn * 2.0 + 3.0 + pi / 2.0)
  scene
}

const planet = build_planet()

// The far half of the rings goes behind the globe, and the near half in front.
fn build_planet() -> Sketch {
  var figure = Sketch {}
  figure.place(rings(pi - 0.1, tau + 0.1), Point {})
  figure.disc(0xd9573b, Point {}, 165, corners: 64)
  figure.disc(0xf58f45, Point(-12, -14), 146, corners: 64)
  figure.disc(0xffbf66, Point(-34, -40), 104, corners: 64)
  figure.place(rings(0, pi), Point {})
  figure
}

fn rings(from: F64, to: F64) -> Sketch {
  var figure = Sketch {}
  figure.arc(0x5fd6cf, Point {}, 225, 300, from, to)
  figure.arc(0xfdf0cf, Point {}, 325, 385, from, to)
  for edit shape in figure.shapes {
    for edit point in shape.outline { point.y *= 0.3 }
  }

  figure
}

const moon = build_moon()

fn build_moon() -> Sketch {
  var figure = Sketch {}
  figure.disc(0xd8dcf5, Point {}, 56)
  figure.disc(0x9fa4d4, Point(-18, -16), 15, corners: 20)
  figure.disc(0x9fa4d4, Point(24, 6), 10, corners: 16)
  figure.disc(0x9fa4d4, Point(-8, 30), 8, corners: 16)
  figure
}

fn rocket(turn: F64) -> Sketch {
  flame = -150.0 + 14.0 * (turn * 40.0).sin()
  var figure = Sketch {}
  figure.blob(0xffd24d, [(-50, 0), (-76, -24), (flame, 0), (flame, 0), (-76, 24)])
  figure.polygon(0xf0475c, [(4, 0), (-52, -48), (-84, -50), (-54, 0), (-84, 50), (-52, 48)])
  figure.blob(0xfaf6ee, [(96, 0), (96, 0), (30, -44), (-64, -22), (-64, 22), (30, 44)])
  figure.disc(0xf0475c, Point(22, 0), 17, corners: 20)
  figure.disc(0x23407a, Point(22, 0), 11, corners: 20)
  figure
}
