import ./logbook { Job }

const spotted = Job { kind: :tilt, size: 8, was_noticed: true, was_seamless: true }

fn after(jobs: Size, moves: [Move]) -> Progress {
  var progress = Progress(Logbook { jobs: List.filled(jobs, spotted) }, 9)
  for move in moves { progress.make(move, 9) }
  progress
}

test "a job is in the logbook once, from its melt on" {
  line = Job { kind: :position, size: 30, was_noticed: true, was_seamless: true }
  var progress = after(0, [:melt, :pick(12), :turn(:vertical, -3)])
  expect progress.book().jobs.is_empty()
  for move in [Move.melt, :melt, :center_knobs, :next_job, :melt, :next_job] {
    progress.make(move, 5)
    expect progress.book().jobs == [line]
  }

  expect progress.round.puzzle == next_puzzle(Logbook { jobs: [line] }, 5)
}

test "a move that doesn't suit the stage does nothing" {
  expect after(0, [:pick(13), :pick(-1), :ask_for_hint, :close_shop, :next_job]) == after(0, [])
  expect after(11, [:give_up, :close_shop, :next_job]) == after(11, [:give_up])
  expect after(0, [:give_up, :melt, :ask_for_hint, :close_shop]) == after(0, [:give_up, :melt])
}

test "the way from a day's last job to the next day is through its certificate" {
  var progress = after(each(11, 23), [:give_up, :ask_for_hint, :melt, :next_job])
  expect progress.is_day_over() and progress.has_hint and not progress.is_closed
  progress.make(:close_shop, 9)
  expect progress.is_closed
  book = progress.book()
  progress.make(:next_job, 9)
  expect progress == Progress(book, 9)
}
