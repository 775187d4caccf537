// The chalk is painted on its outlines, and only where it's been switched on.
import test_tabs { css, wait }
import /site/src/channels/channel { Channel }
import /site/src/helpers {
  chalk_words, click_all, first_puzzle, open_shop, repair, switches, witnesses_at,
}
import /site/src/rules/fault { Kind }
import /site/src/rules/geometry { Point }
import /site/src/rules/logbook { Job, Logbook }
import /site/src/rules/practice { Choices, practice_puzzle }
import /site/src/rules/puzzle { next_puzzle }
import ./pixels {
  expect_just_the_culprit_is_out, lines_drawn, outlines_shown, sharpen, some_pixels,
}

with test_tabs

test "chalk is drawn over the frames that are put back, and moves with the film" {
  set_time_limit(180s)
  (tab, puzzle) = (open_shop(), first_puzzle())
  sharpen(tab)
  wait(500ms)
  framed = some_pixels(tab)
  for step in ["Set 13", "Melt the frames"] {
    tab.click(step)
    expect lines_drawn(tab, puzzle, puzzle.opening) == 0
  }

  tab.click("Chalk the lines")
  expect lines_drawn(tab, puzzle, puzzle.opening) == 3 and some_pixels(tab) != framed
  expect outlines_shown(tab, puzzle, Point(0, -30)) == 3
  tab.click("Put the frames back")
  expect lines_drawn(tab, puzzle, puzzle.opening) == 3 and some_pixels(tab) == framed

  tab.click("Play")
  wait(12s)
  tab.click("Pause")
  expect lines_drawn(tab, puzzle, 12.0) == 2 and lines_drawn(tab, puzzle, puzzle.opening) == 0
  tab.reload()
  expect lines_drawn(tab, puzzle, puzzle.opening) == 0 and some_pixels(tab) != framed
}

test "chalk lies on a repaired picture's outlines, and stays put when the fault is looked at again" {
  set_time_limit(180s)
  (tab, puzzle) = (open_shop(seed: 21), next_puzzle(Logbook {}, 21))
  sharpen(tab)
  tab.click("Show me which")
  for _ in 0..3 { tab.click("Turn Horizontal down") }
  click_all(tab, ["Melt the frames", "Chalk the lines"])
  expect puzzle.culprit == 8 and chalk_words(tab) == "Follow the chalk to Sets 6, 10 and 11."
  expect lines_drawn(tab, puzzle, puzzle.opening) == 3
  expect outlines_shown(tab, puzzle, Point(0, 0)) == 3

  tab.click(css(".reading[aria-pressed=false]"))
  expect lines_drawn(tab, puzzle, puzzle.opening) == 3
  expect outlines_shown(tab, puzzle, Point(0, 0)) == 0

  // One of the waves is so level that it stays too close to its chalk to be read.
  expect outlines_shown(tab, puzzle, Point(30, 0)) == 2

  tab.click("Next job")
  done = Job { kind: :position, size: 30, was_noticed: false, was_seamless: true }
  next = next_puzzle(Logbook { jobs: [done] }, 21)
  expect lines_drawn(tab, next, next.opening) == 0 and switches(tab).is_empty()
}

test "on every channel, a practice puzzle's fault is painted, and no knob moves its chalk" {
  set_time_limit(180s)
  channel = each(Channel.all)
  kind = Kind.all[Int(channel)]
  puzzle = practice_puzzle(Choices { kind, channel }, 9, if channel == :sea { 0 } else { 2 })
  count = witnesses_at(puzzle, puzzle.opening)
  tab = open_shop()
  sharpen(tab)
  tab.click("Practice")
  if channel != :sea {
    tab.type("Fault", kind.label)
    tab.type("Channel", channel.title)
  }

  expect lines_drawn(tab, puzzle, puzzle.opening) == 0
  expect_just_the_culprit_is_out(tab, puzzle, puzzle.opening)
  tab.click("Chalk the lines")
  expect lines_drawn(tab, puzzle, puzzle.opening) == count
  repair(tab, puzzle)
  expect lines_drawn(tab, puzzle, puzzle.opening) == count
  tab.click("Melt the frames")
  wait(500ms)
  expect outlines_shown(tab, puzzle, Point(0, 0)) == count
}

test "the chalk from practice doesn't follow the player back to a job that isn't melted" {
  set_time_limit(120s)
  (tab, job) = (open_shop(), first_puzzle())
  puzzle = practice_puzzle(Choices {}, 9, 0)
  sharpen(tab)
  click_all(tab, ["Set 13", "Practice", "Chalk the lines"])
  expect lines_drawn(tab, puzzle, puzzle.opening) >= 2
  tab.click("Back to the shop")
  expect lines_drawn(tab, job, job.opening) == 0 and lines_drawn(tab, puzzle, puzzle.opening) == 0
}
