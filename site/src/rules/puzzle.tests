import ./fault { Knob }
import ./logbook { Job }

// How many witnesses there are at each twentieth of a second, all through the film.
fn watch(puzzle: Puzzle) -> List<Int> {
  List.filled_by(480, step => {
    seconds = F64(step) / 20.0
    witnesses(puzzle.placement(), seconds).size
  })
}

// The longest run of counts with no witness. A run of six would span a quarter of a second.
fn longest_lapse(counts: [Int]) -> Int {
  var longest = 0, run = 0
  for count in counts {
    run = if count == 0 { run + 1 } else { 0 }
    longest = max(longest, run)
  }

  longest
}

test "between the moments that were examined, a lapse in the evidence is brief and rare" {
  set_time_limit(120s)
  (channel, kind) = (each(Channel.all), each(Kind.all))
  puzzle = deal(Int(channel) * 10 + Int(kind), channel, kind, 12)
  expect puzzle.channel == channel and puzzle.fault.knob.kind == kind and puzzle.fault.size() == 12
  counts = watch(puzzle)
  expect longest_lapse(counts) <= 5 and counts.count(count => count == 0) <= 5
}

test "the evidence can lapse between two moments, as it does here for about 200 ms" {
  set_time_limit(120s)
  counts = watch(deal(957, :orbit, :tilt, 12))
  expect counts[396..402] == [1, 0, 0, 0, 0, 1] and longest_lapse(counts) == 4
}

test "a pause skips only the moments that aren't clear, on any lap of the film" {
  set_time_limit(120s)
  puzzle = deal(3, :sea, :timing, 12)
  lap = each(0.0, 48.0)
  var skips = 0
  for step in 0..240 {
    now = F64(step) / 10.0
    still = puzzle.still_from(lap + now)
    if still == lap + now { continue }
    skips += 1
    skipped = moments.filter(time => (time - now).floor_mod(24.0) < (still - now).floor_mod(24.0))
    expect not skipped.any(time => puzzle.is_clear_at(time))
  }

  expect skips > 0
}

test "a film that has a lone witness at 0 s opens later, on a picture that has two" {
  puzzle = deal(3, :sea, :timing, 12)
  expect witnesses(puzzle.placement(), 0.0).size == 1
  expect witnesses(puzzle.placement(), puzzle.opening).size >= 2
}

// How many sets could have this fault, in the heap that this seed stacks.
fn hiding_places(seed: Int, channel: Channel, fault: Fault) -> Int {
  var rng = random.new(seed)
  sets = heap.stack(edit rng)
  List
    .filled_by(sets.size, suspect => Placement { sets, channel, suspect, fault })
    .count(placement => has_evidence(placement))
}

test "on every channel, many of the sets could be the faulty one" {
  set_time_limit(120s)
  (channel, seed) = (each(Channel.all), each(3, 4, 5))
  fault = Fault { knob: :timing, clicks: -3, step: 4 }

  // Just two of these twelve heaps fall short of six.
  least = if (channel, seed) is (:balloons, 3) | (:fair, 5) { 5 } else { 6 }
  expect hiding_places(seed, channel, fault) >= least
}

test "a day's puzzles follow the logbook, for a player who notices all but the tilts" {
  set_time_limit(120s)
  var book = Logbook {}, channels = List<Channel>()
  for _ in 0..12 {
    puzzle = next_puzzle(book, 5)
    (kind, size) = (puzzle.fault.knob.kind, puzzle.fault.size())
    book.jobs.push(Job { kind, size, was_noticed: kind != :tilt, was_seamless: true })
    channels.push(puzzle.channel)
  }

  expect channels.chunks(4).all(turn => turn == [:sea, :orbit, :balloons, :fair])
  for kind in Kind.all {
    expect book.of_kind(kind).map(job => job.size)
      == if kind == :tilt { [30, 40, 40] } else { [30, 16, 8] }
  }
}

// A deal stacks heaps until one has a set with evidence, so it would hang if none ever did.
test "every knob's fault has somewhere to hide, on every channel and in each of three heaps" {
  set_time_limit(120s)
  (channel, knob) = (each(Channel.all), each(Knob.all))
  fault = Fault { knob, clicks: -2, step: each(1, 20) }
  for seed in 0..3 { expect hiding_places(seed, channel, fault) >= 1 }
}

test "a puzzle is dealt from any logbook and any seed" (book: Logbook, seed: Int) {
  set_time_limit(120s)
  puzzle = next_puzzle(book, seed)
  expect puzzle.sets.size == 13 and 0.0 <= puzzle.opening <= 8.0
}
