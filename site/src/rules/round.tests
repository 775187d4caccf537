fn fresh() -> Round { Round(puzzle.deal(1, :sea, :tilt, 12)) }

fn Round.sound_set(self, n: Int) -> Int { (@puzzle.culprit + 1 + n) % @puzzle.sets.size }

test "a first pick, and then a click at a time, leaves no seam" {
  var round = fresh()
  fault = copy round.puzzle.fault
  round.pick(round.puzzle.culprit)
  expect round.finding == some(:first_pick)
  for _ in 0..fault.clicks.abs() {
    expect not round.is_seamless()
    round.turn(fault.knob, if fault.clicks > 0 { -1 } else { 1 })
  }

  expect round.line() is none
  round.melt()
  expect round.line() == some(Job { kind: :tilt, size: 12, was_noticed: true, was_seamless: true })
  expect round.phase == :revealed and round.is_seamless()
}

test "picking the same sound set again doesn't use up a pick" {
  var round = fresh()
  for _ in 0..5 { round.pick(round.sound_set(0)) }
  expect round.phase == :searching and round.cleared.size == 1
  round.pick(round.puzzle.culprit)
  expect round.finding == some(:later_pick)
}

test "the third wrong pick has the faulty set pointed out" {
  var round = fresh()
  for n in 0..3 {
    expect round.phase == :searching
    round.pick(round.sound_set(n))
  }

  expect round.phase == :tuning and round.finding == some(:pointed_out)
}

test "knobs turn only between the pick and the melt, and as far as their stops" {
  var round = fresh()
  round.turn(:zoom, 1)
  round.melt()
  expect round.dial(:zoom) == 0 and round.phase == :searching
  round.give_up()
  round.turn(:zoom, 30)
  expect round.dial(:zoom) == 8
  round.center_knobs()
  round.turn(:zoom, -2)
  round.melt()
  round.turn(:zoom, 1)
  round.center_knobs()
  expect round.dial(:zoom) == -2
}

test "a round resumes from just the work that a player could have done" {
  start = fresh()
  (a, b, c, d) = (start.sound_set(0), start.sound_set(1), start.sound_set(2), start.sound_set(3))
  real: List<List<Int>> = [[], [a], [b, a], [c, a, b]]
  unreal: List<List<Int>> = [[a, a], [a, b, c, d], [start.puzzle.culprit], [-1], [a, 13]]
  findings: List<Finding?> = [none, :first_pick, :later_pick, :pointed_out]
  for cleared in real + unreal {
    for finding in findings {
      for (dial, is_melted) in [(Dial(0), false), (-8, false), (0, true), (8, true)] {
        is_real = real.has(cleared) and match finding {
          none => cleared.size < 3 and dial == 0 and not is_melted
          some(:first_pick) => cleared.size == 0
          some(:later_pick) => 1 <= cleared.size <= 2
          some(:pointed_out) => true
        }

        work = Work { cleared, finding, dials: [0, 0, 0, 0, dial], is_melted }
        resumed = Round.resume(start.puzzle, work).map(round => round.work())
        expect resumed == if is_real { some(work) } else { none }
      }
    }
  }
}
