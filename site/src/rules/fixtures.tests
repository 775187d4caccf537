// Heaps, shapes and logbooks that several tests make by hand.
import ./geometry { Point, Rect }
import ./heap { Television }
import ./logbook { Job, Logbook }
import ./progress { Progress }
import ./round { Move }
import ./shape { Shape }

pub fn set_at(left: F64, top: F64 = 0.0) -> Television {
  Television { cabinet: Rect { left, top, width: 200, height: 200 }, model: :monitor }
}

// Their screens run from 20 to 180 px across, 220 to 380 and 420 to 580, and from 20 to 161 down.
pub const row = [set_at(0), set_at(200), set_at(400)]

pub fn polygon(color: Int, corners: [(F64, F64)]) -> Shape {
  Shape { color, outline: corners.map(((x, y)) => Point(x, y)) }
}

// A box that reaches down past the row. Its top is its outline's first edge.
pub fn slab(color: Int, left: F64, right: F64, top: F64) -> Shape {
  polygon(color, [(left, top), (right, top), (right, 300), (left, 300)])
}

// A film's ring has this many corners round its outside, and then as many round its inside.
pub const rim_corners = 97

// This goes by the corners, and not by the marked cuts, since those are what the tests check.
pub fn is_ring(shape: Shape) -> Bool { shape.outline.size == 2 * rim_corners }

// Every job in it is a tilt of 3.2° that was spotted and left seamless.
pub fn spotless_book(jobs: Size) -> Logbook {
  line = Job { kind: :tilt, size: 8, was_noticed: true, was_seamless: true }
  Logbook { jobs: List.filled(jobs, line) }
}

// The next job is the day's last.
pub const eleven_jobs = spotless_book(11)

// Seed 9's job that comes after so many others, once these moves are made.
pub fn after(jobs: Size, moves: [Move]) -> Progress {
  var progress = Progress(spotless_book(jobs), 9)
  for move in moves { progress.make(move, 9) }
  progress
}
