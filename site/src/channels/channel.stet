// The films that the shop can show. Each is a loop, and a pure function of the time.
import math { tau }
import /site/src/rules/shape { Shape }
import ./balloons
import ./fair
import ./orbit
import ./sea

pub const loop_seconds = 24.0

pub table Channel | title: Str {
  sea             | "The High Seas"
  orbit           | "Rocket Patrol"
  balloons        | "Up and Away"
  fair            | "A Night at the Fair"
}

// A channel's pictures all have the same shapes with the same corners, in the same order. That's
// how a point on an outline is followed from one moment to the next. Shapes that look alike change
// places when the film starts again, so to follow one, pass `later`, which runs on past the end.
pub fn Channel.picture(self, seconds: F64, later: F64 = 0.0) -> List<Shape> {
  turn = tau * (seconds.floor_mod(loop_seconds) + later) / loop_seconds
  scene = match self {
    :sea => sea.draw(turn)
    :orbit => orbit.draw(turn)
    :balloons => balloons.draw(turn)
    :fair => fair.draw(turn)
  }

  scene.shapes
}
