// The picture that a still film shows: as it opens, after a pause and after a step.
import test_tabs { wait }
import /site/src/helpers {
  film_time, first_puzzle, job_on, open_shop, repair, set_label, step_on, witnesses_at,
}
import /site/src/rules/logbook { Logbook }
import /site/src/rules/puzzle { next_puzzle }
import ./pixels { expect_just_the_culprit_is_out, many_pixels, shows }

with test_tabs

test "the still is the picture that has two witnesses, where that isn't the one at 0 s" {
  set_time_limit(120s)
  (tab, puzzle) = (open_shop(seed: 408), next_puzzle(Logbook {}, 408))
  expect puzzle.opening > 0.9
  tab.click(set_label(puzzle))
  repair(tab, puzzle)
  tab.click("Melt the frames")
  wait(500ms)
  cabinet = puzzle.sets[puzzle.culprit].cabinet
  expect shows(tab, cabinet, puzzle.channel.picture(puzzle.opening), point => point)
  expect not shows(tab, cabinet, puzzle.channel.picture(0.0), point => point)
}

test "a pause where the evidence lapses skips to the next picture that has two witnesses" {
  set_time_limit(120s)
  (tab, puzzle) = (open_shop(seed: 11), next_puzzle(Logbook {}, 11))
  expect puzzle.opening == 0.0 and witnesses_at(puzzle, 2.8) == 0
  tab.click("Play")
  wait(2800ms)
  tab.click("Pause")
  wait(500ms)

  clear = List
      .filled_by(97, i => 24.0 * F64(i) / 97.0)
      .first_where(time => time > 2.8 and witnesses_at(puzzle, time) >= 2)
    else panic("most moments have two witnesses")
  expect_just_the_culprit_is_out(tab, puzzle, clear)
}

test "steps paint the picture at their time, and as many back paint the first one again" {
  set_time_limit(180s)
  (tab, puzzle) = (open_shop(), first_puzzle())
  at_first = many_pixels(tab)
  expect film_time(tab) == "0.00 s"
  step_on(tab, 3)
  expect many_pixels(tab) != at_first and film_time(tab) == "0.75 s" and tab.is_visible("Play")
  expect_just_the_culprit_is_out(tab, puzzle, 0.75)
  for _ in 0..3 { tab.click("Step back") }
  expect many_pixels(tab) == at_first and film_time(tab) == "0.00 s"
}

test "a late set is just as late in a picture that's stepped to, back across the loop's join" {
  set_time_limit(120s)
  (book, seed, puzzle) = job_on(:orbit, :timing)
  tab = open_shop(seed: seed, book: book)
  expect film_time(tab) == "0.49 s"

  // The two quarters before the opening have a lone witness.
  tab.click("Step back")
  wait(500ms)
  expect film_time(tab) == "23.74 s"
  expect_just_the_culprit_is_out(tab, puzzle, puzzle.opening - 0.75)
}
