// The jobs that the player has done, from which come the scorecard and the next job.
import json { Json }
import ./fault { Grains, Kind, sizes }

pub const jobs_per_day = 12

// A fault is noticed only if its set was the first to be picked.
pub data Job { kind: Kind, size: Grains, was_noticed: Bool, was_seamless: Bool }
pub data Logbook { jobs: List<Job> = [] }
pub Logbook is Json

pub fn Logbook.smallest_noticed(self, kind: Kind) -> Grains? {
  claim (result is none) == (every job in @jobs { job.kind != kind or not job.was_noticed })
  claim if result is some(size) {
    (any job in @jobs { job.kind == kind and job.was_noticed and job.size == size })
      and (every job in @jobs {
        if job.kind == kind and job.was_noticed { size <= job.size }
      })
  }

  @jobs.filter(job => job.kind == kind and job.was_noticed).map(job => job.size).min()
}

pub fn Logbook.of_kind(self, kind: Kind) -> List<Job> {
  claim result.size == @jobs.count(job => job.kind == kind)

  @jobs.filter(job => job.kind == kind)
}

// A kind's faults go two sizes down after one is noticed, and one size up after one is missed.
pub fn Logbook.next_size(self, kind: Kind) -> Grains {
  claim sizes.has(result)

  var rung = 1
  for job in @of_kind(kind) {
    rung = (rung + (if job.was_noticed { 2 } else { -1 })).clamp(0, sizes.size - 1)
  }

  sizes[rung]
}

// The kinds that have come up least. Choosing among these shares a day evenly.
pub fn Logbook.kinds_due(self) -> List<Kind> {
  claim every kind: Kind {
    result.has(kind) == (every other: Kind { @of_kind(kind).size <= @of_kind(other).size })
  }

  Kind.all.filter(kind => Kind.all.all(other => @of_kind(kind).size <= @of_kind(other).size))
}

// Each kind earns a point for every size down to the smallest that was noticed.
pub fn Logbook.points(self) -> Int {
  Kind.all.sum(kind => {
    smallest = @smallest_noticed(kind) else return 0
    sharpness(smallest)
  })
}

pub fn sharpness(smallest: Grains) -> Int { sizes.count(size => size >= smallest) }

pub table rank(points: Int) -> Str {
  0..=5   => "Window shopper"
  6..=13  => "Aerial wiggler"
  14..=21 => "Bench apprentice"
  22..=29 => "Service engineer"
  30..=35 => "Master of the vertical hold"
  else    => "Human test card"
}
