// What a set's errors do to its picture.
import ./fault {
  Fault, Knob, degrees_per_grain, milliseconds_per_grain, percent_per_grain, pixels_per_grain,
}
import ./geometry { Point }

// The picture is scaled and turned about the screen's center, and then shifted. It runs `lead`
// seconds ahead of the others.
pub data Distortion { shift: Point = Point {}, scale: F64 = 1.0, angle: F64 = 0.0, lead: F64 = 0.0 }

pub fn Distortion.new(grains: fn(Knob) -> F64) -> Distortion {
  Distortion {
    shift: Point(grains(:horizontal), -grains(:vertical)) * pixels_per_grain,
    scale: 1.0 + grains(:zoom) * percent_per_grain / 100.0,
    angle: (grains(:tilt) * degrees_per_grain).to_radians(),
    lead: grains(:timing) * milliseconds_per_grain / 1000.0,
  }
}

// What a fault does before any knob is turned.
pub fn as_found(fault: Fault) -> Distortion { Distortion(knob => F64(fault.error(knob, 0))) }

// Where a point of the picture shows up, on a screen that has this center.
pub fn Distortion.apply(self, point: Point, center: Point) -> Point {
  center + (point - center).turned(@angle) * @scale + @shift
}

// The point of the picture that shows up here.
pub fn Distortion.undo(self, point: Point, center: Point) -> Point {
  center + (point - center - @shift).turned(-@angle) / @scale
}
