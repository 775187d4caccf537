import /site/src/channels/channel { Channel }
import ./evidence { witnesses }
import ./fault { Kind }
import ./logbook { Logbook }
import ./puzzle { deal, next_puzzle }

fn labels_after(puzzle: Puzzle, start: F64, ways: [Way]) -> Text {
  var at = Playhead(start), labels = List<Text>()
  for way in ways {
    at = at.stepped(puzzle, way)
    labels.push(at.label())
  }

  labels.join(", ")
}

test "the time is within the loop, to the nearest hundredth" {
  times = [0.0, 0.004, 0.006, 0.9897, 3.25, 23.994, 23.996, 24.0, 27.25, 86401.5]
  expect times.map(seconds => Playhead(seconds).label()).join(", ")
    == "0.00 s, 0.00 s, 0.01 s, 0.99 s, 3.25 s, 23.99 s, 0.00 s, 0.00 s, 3.25 s, 1.50 s"
}

test "a step is a quarter of a second, and goes round the loop both ways" {
  puzzle = next_puzzle(Logbook {}, 9)
  expect labels_after(puzzle, each(0.0, 48.0), [:back, :back, :on, :on, :on])
    == "23.75 s, 23.50 s, 23.75 s, 0.00 s, 0.25 s"
}

// This film has a lone witness at 1.74 s and 1.99 s, and for the seven quarters before it opens.
test "a step passes over the pictures that lack two witnesses, even across the loop's join" {
  puzzle = next_puzzle(Logbook {}, 408)
  expect labels_after(puzzle, puzzle.opening, [:on, :on, :on, :back, :back, :back, :back, :on])
    == "1.24 s, 1.49 s, 2.24 s, 1.49 s, 1.24 s, 0.99 s, 22.99 s, 0.99 s"
}

test "from any pause, a lap of steps shows each quarter that has two witnesses, and so does one back" {
  set_time_limit(120s)
  channel = each(Channel.all)
  puzzle = deal(Int(channel), channel, Kind.all[Int(channel)], 12)
  start = puzzle.still_from(each(0.1, 1000.0 / 7.0))
  clear = List
    .filled_by(96, i => start + 0.25 * F64(i))
    .filter(time => witnesses(puzzle.placement(), time).size >= 2)
  expect clear.size > 48

  var at = Playhead(start)
  for time in clear[1..] + [start] {
    at = at.stepped(puzzle, :on)
    expect at.seconds() == time
  }

  for time in reverse clear {
    at = at.stepped(puzzle, :back)
    expect at.seconds() == time
  }
}
