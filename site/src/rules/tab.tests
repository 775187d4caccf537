import ./fixtures { after }

test "chalk can't be switched on for a job until it's melted, or brought back from practice" {
  progress = after(0, each(List<Move>(), [:pick(0)], [:pick(12)]))
  var tab = Tab(progress)
  tab.switch_chalk(true)
  expect tab.chalk_lines(0.0).is_empty() and tab.progress == progress

  tab.deal_practice(Choices {}, 9)
  tab.switch_chalk(true)
  expect tab.round().finding == some(:pointed_out)
  expect tab.chalk_lines(tab.round().puzzle.opening).size >= 2
  tab.leave_practice()
  expect tab.chalk_lines(0.0).is_empty() and tab.progress == progress
}

test "chalk stays where it is as the knobs turn, and through the melt" {
  var tab = Tab(after(0, []))
  tab.deal_practice(Choices { kind: :timing }, 9)
  tab.switch_chalk(true)
  lines = tab.chalk_lines(5.0)
  for move in [Move.turn(:timing, 2), :turn(:zoom, -8), :melt] {
    tab.make_in_practice(move)
    expect tab.chalk_lines(5.0) == lines and not lines.is_empty()
  }
}

test "no move in practice reaches the job in hand" {
  progress = after(0, [:give_up, :melt])
  var tab = Tab(progress)
  tab.deal_practice(Choices {}, 9)
  for move in [Move.pick(0), :give_up, :ask_for_hint, :melt, :close_shop, :next_job] {
    tab.make_in_practice(move)
  }

  expect tab.progress == progress and tab.round().has_hint and tab.round().phase == :revealed
  tab.leave_practice()
  expect tab.round() == progress.round and not tab.round().has_hint
}
