import /site/src/channels/channel { loop_seconds }
import ./logbook { Job }

test "a dealt fault can also be seen between the moments that were examined" {
  set_time_limit(120s)
  (channel, kind) = (each(Channel.all), each(Kind.all))
  puzzle = deal(Int(channel) * 10 + Int(kind), channel, kind, 12)
  expect puzzle.channel == channel and puzzle.fault.knob.kind == kind and puzzle.fault.size() == 12
  for step in 0..31 {
    seconds = (F64(step) + 0.3) * loop_seconds / 31.0
    expect evidence.witnesses(puzzle.sets, channel, puzzle.culprit, puzzle.fault.knob, seconds).size
      >= 1
  }
}

test "on every channel, many of the sets could be the faulty one" {
  set_time_limit(120s)
  channel = each(Channel.all)
  var rng = random.new(3)
  sets = heap.stack(edit rng)
  expect List.filled_by(sets.size, i => i).count(set => has_evidence(sets, channel, set, :timing))
    >= 6
}

test "a day's puzzles follow the logbook, for a player who notices all but the tilts" {
  set_time_limit(120s)
  var book = Logbook {}, channels = List<Channel>()
  for _ in 0..12 {
    puzzle = next_puzzle(book, 5)
    (kind, size) = (puzzle.fault.knob.kind, puzzle.fault.size())
    book.jobs.push(Job { kind, size, was_noticed: kind != :tilt, was_seamless: true })
    channels.push(puzzle.channel)
  }

  expect channels.chunks(4).all(turn => turn == [:sea, :orbit, :balloons, :fair])
  for kind in Kind.all {
    expect book.of_kind(kind).map(job => job.size)
      == if kind == :tilt { [30, 40, 40] } else { [30, 16, 8] }
  }
}
