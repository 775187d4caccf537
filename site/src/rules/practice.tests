import ./chalk
import ./heap
import ./logbook { Job, Logbook }
import ./puzzle { next_puzzle }

test "practice deals every size of every kind, on the channel that's chosen" {
  set_time_limit(120s)
  kind = each(Kind.all)
  for rung, size in [40, 30, 20, 16, 12, 8, 6, 4, 3, 2] {
    channel = Channel.all[(rung + Int(kind)) % 4]
    puzzle = practice_puzzle(Choices { kind, rung, channel }, 9, rung)
    expect puzzle.channel == channel and puzzle.fault.knob.kind == kind
    expect puzzle.fault.size() == size
  }
}

test "a seed repeats its practice puzzles, and none has the heap of another, or of a job" {
  set_time_limit(120s)
  seed = each(9, 0, -1, Int.max_value(), Int.min_value())
  var book = Logbook {}, heaps = List<List<heap.Television>>()
  for number in 0..3 {
    job = next_puzzle(book, seed)
    (kind, size) = (job.fault.knob.kind, job.fault.size())
    choices = Choices { kind, rung: 1, channel: job.channel }
    practice = practice_puzzle(choices, seed, number)
    expect size == 30 and practice == practice_puzzle(choices, seed, number)
    heaps.extend([job.sets, practice.sets])
    book.jobs.push(Job { kind, size, was_noticed: true, was_seamless: true })
  }

  expect heaps.all(sets => heaps.count(other => other == sets) == 1)
}

test "the smallest fault of each kind is dealt on each channel, and opens with two chalk lines" {
  set_time_limit(120s)
  choices = Choices { kind: each(Kind.all), rung: 9, channel: each(Channel.all) }
  puzzle = practice_puzzle(choices, 9, 0)
  expect puzzle.fault.size() == 2 and chalk.lines(puzzle, puzzle.opening).size >= 2
}
