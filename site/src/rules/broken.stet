// Whether a fault breaks an outline where it meets the suspect's screen. That takes two measures.
//
// The *break per grain* is an estimate, from the outline's slope and speed at one point. It says
// that the outline answers to the faulty knob right up to its cure, however large the fault.
//
// Slope and speed only hold for a short way. A whole fault can bring a curve back to where it was,
// or put another of its color there. So the *gap* is measured too, in the picture that the faulty
// set really shows. That's far slower, so it comes second.
import ./distortion { Distortion }
import ./fault { Fault }
import ./geometry { Segment }
import ./glimpse { Glimpse }
import ./link { Link }
import ./placement { Placement }
import ./shape { stretch }

// Both of these are in pixels. The gap is 1 at the largest size, and in proportion below it.
const least_break_per_grain = 0.1

fn least_gap(fault: Fault) -> F64 { max(F64(fault.size()) / 40.0, 0.2) }

pub fn is_broken(link: Link, glimpse: Glimpse) -> Bool {
  break_per_grain(link, glimpse.placement) >= least_break_per_grain and has_gap(link, glimpse)
}

// How many pixels each grain of the fault would knock the outline out of line, if it were straight
// and kept its speed. A fault that slides an outline along itself leaves no trace, as with a
// horizon that's shifted sideways.
pub fn break_per_grain(link: Link, placement: Placement) -> F64 {
  (here, center) = (link.here, placement.suspect_screen().center())
  one_grain = Distortion(knob => if knob == placement.fault.knob { 1.0 } else { 0.0 })
  moved = one_grain.apply(here.at, center) - here.at
  (moved.along(here.normal) + here.speed * one_grain.lead).abs()
}

// Whether the faulty set leaves a gap in this link, from its screen's edge to where the link is
// sighted. The eye would join it to any outline of its own color, so the gap has to be clear of
// all.
fn has_gap(link: Link, glimpse: Glimpse) -> Bool {
  (screen, fault) = (glimpse.placement.suspect_screen(), glimpse.placement.fault)
  (shape, found) = (glimpse.now[link.shape], distortion.as_found(fault))
  (first, last) = link.ends()
  points = stretch(shape.outline, first.place, last.place)

  // Taking the link back into the film is far quicker than distorting the whole picture.
  gap = least_gap(fault) / found.scale
  for i in 1..points.size {
    piece = Segment { from: points[i - 1], to: points[i] }.within(screen) else continue
    source = Segment {
      from: found.undo(piece.from, screen.center()),
      to: found.undo(piece.to, screen.center()),
    }

    for other in glimpse.late else glimpse.now {
      if other.color == shape.color and other.comes_near(source, gap) { return false }
    }
  }

  true
}
