// A heap, a film and the one fault that's hidden in them.
import random
import /site/src/channels/channel { Channel, loop_seconds }
import ./evidence { first_clear_moment, has_evidence, moments, witnesses }
import ./fault { Fault, Grains, Kind, random_fault, sizes }
import ./heap { Television }
import ./logbook { Logbook }
import ./placement { Placement }

// Only this file can make a Puzzle, so no fault is ever placed where there's nothing to see.
pub type Puzzle {
  pub readonly sets: List<Television>,
  pub readonly channel: Channel,
  pub readonly culprit: Int,
  pub readonly fault: Fault,
  // Where the film starts, in seconds. Someone who prefers stillness may see no other picture.
  pub readonly opening: F64,
}
  claim 0 <= @culprit < @sets.size
  claim has_evidence(@placement())
  claim witnesses(@placement(), @opening).size >= 2

// The claims about evidence all go through this, so it has one of its own.
pub fn Puzzle.placement(self) -> Placement {
  claim identical(result.sets, @sets[..]) and result.channel == @channel
  claim result.suspect == @culprit and result.fault == @fault

  Placement { sets: @sets, channel: @channel, suspect: @culprit, fault: @fault }
}

pub fn Puzzle.has_set(self, set: Int) -> Bool { 0 <= set < @sets.size }

// Whether two neighbors show the fault in this one picture.
pub fn Puzzle.is_clear_at(self, seconds: F64) -> Bool { witnesses(@placement(), seconds).size >= 2 }

// Where the film rests if it's paused at this time. A picture that isn't clear gives way to the
// next moment that is, which may be the opening of the next lap.
pub fn Puzzle.still_from(self, seconds: F64) -> F64 {
  claim witnesses(@placement(), result).size >= 2
  claim if @is_clear_at(seconds) { identical(result, seconds) }

  if @is_clear_at(seconds) { return seconds }
  now = seconds.floor_mod(loop_seconds)
  moments.first_where(time => time > now and @is_clear_at(time)) else @opening
}

// Tries the sets in a random order. If none of them has evidence, the heap is stacked again.
pub fn deal(seed: Int, channel: Channel, kind: Kind, size: Grains) -> Puzzle {
  proved require sizes.has(size)
  claim result.channel == channel and result.fault.knob.kind == kind and result.fault.size() == size

  var rng = random.new(seed)
  fault = random_fault(edit rng, kind, size)
  loop {
    sets = heap.stack(edit rng)
    var suspects = List.filled_by(sets.size, i => i)
    rng.shuffle(edit suspects)
    for culprit in suspects {
      placement = Placement { sets, channel, suspect: culprit, fault }
      if has_evidence(placement) {
        opening = first_clear_moment(placement) else panic("most moments have two witnesses")
        return Puzzle { sets, channel, culprit, fault, opening }
      }
    }
  }
}

// The channels take turns, and the fault is of a kind that's due, at the size that it has reached.
pub fn next_puzzle(book: Logbook, seed: Int) -> Puzzle {
  claim Int(result.channel) == book.jobs.size % 4
  claim book.kinds_due().has(result.fault.knob.kind)
  claim result.fault.size() == book.next_size(result.fault.knob.kind)

  number = book.jobs.size
  var rng = random.stream(seed, number)
  kind = rng.choice(book.kinds_due()) else panic("some kind has come up least")
  deal(rng.below(1 << 40), Channel.all[number % Channel.all.size], kind, book.next_size(kind))
}

// At any instant of the film, there has been a witness within the last quarter of a second.
pub proof fn no_lapse_lasts_a_quarter_second(puzzle: Puzzle, now: F64) {
  require 0.0 <= now <= 24.0
  claim any time: F64 {
    now - 0.25 < time <= now and witnesses(puzzle.placement(), time).size >= 1
  }

  evidence.a_moment_is_never_far_behind(now)
}
