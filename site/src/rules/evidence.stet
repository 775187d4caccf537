// The promise that a fault can be seen all through its film. glimpse.stet finds one picture's
// witnesses.
import /site/src/channels/channel { loop_seconds }
import ./glimpse { Glimpse }
import ./placement { Placement }

// The film is examined about four times a second, and a third of those moments may have a lone
// witness. The count is prime, so they don't keep catching a repeating motion in the same poses.
pub const moments = List.filled_by(97, i => loop_seconds * F64(i) / 97.0)
const most_thin_moments = 32

// Whether this fault in this set would show. There has to be a witness at every moment, and at
// least two at once for most of the film.
pub fn has_evidence(placement: Placement) -> Bool {
  spec times = promised_moments()
  claim result
    == ((every time in times { witnesses(placement, time).size >= 1 })
      and times.count(time => witnesses(placement, time).size < 2) <= 32)

  prove identical(moments[..], times)
  var thin_moments = 0
  for i, seconds in moments {
    invariant thin_moments == moments[..i].count(time => witnesses(placement, time).size < 2)

    count = witnesses(placement, seconds).size
    if count < 2 { thin_moments += 1 }
    if count == 0 or thin_moments > most_thin_moments { return false }
  }

  true
}

// The first moment that has two witnesses. A lone one shows that two sets disagree, but not which
// of them is wrong.
pub fn first_clear_moment(placement: Placement) -> F64? {
  claim if has_evidence(placement) { result is not none }
  claim if result is some(time) { witnesses(placement, time).size >= 2 }

  prove identical(moments[..], promised_moments())
  moments.first_where(time => witnesses(placement, time).size >= 2)
}

// The README's 97 moments, spread evenly over 24 seconds. This shares nothing with `moments`, so a
// slip there can't change what's claimed.
pub spec fn promised_moments() -> [F64] { range_list(0, 97).map(i => 24.0 * F64(i) / 97.0) }

claim loop_seconds == 24.0

// The first moment is at 0 s, so this holds across the join each time that the film comes round.
pub proof fn a_moment_is_never_far_behind(now: F64) {
  require 0.0 <= now <= 24.0
  claim any time in promised_moments() { now - 0.25 < time <= now }

  spec times = promised_moments()
  spec latest = times.find_last_where(time => time <= now) else 0
  prove times[latest] <= now
  prove latest == 96 or now < times[latest + 1]
  prove now - 0.25 < times[latest]
}

// The neighbors that a telling outline joins to the suspect, at one moment of the film.
pub fn witnesses(placement: Placement, seconds: F64) -> Set<Int> {
  claim every set in result { placement.is_neighbor(set) }
  claim every set: Int {
    result.has(set) == Glimpse(placement, seconds).has_witness(set)
  }

  Glimpse(placement, seconds).witnesses()
}
