// The frames melt, stay melted, and are whole again for a new puzzle.
import test_tabs { css, wait }
import /site/src/helpers { click_all, first_puzzle, heading, open_shop, repair, set_label }
import /site/src/rules/geometry { Point }
import /site/src/rules/logbook { Logbook }
import /site/src/rules/practice { Choices, practice_puzzle }
import /site/src/rules/puzzle { next_puzzle }
import /site/src/rules/shape { color_at }
import ./pixels {
  are_painted, canvas_scale, difference, expect_just_the_culprit_is_out, is_plain, pixel, shows,
  some_pixels, telltales,
}

with test_tabs

test "a full repair leaves no seam, and the fault can be looked at again" {
  set_time_limit(120s)
  (tab, puzzle) = (open_shop(), first_puzzle())
  (cabinet, picture) = (puzzle.sets[puzzle.culprit].cabinet, puzzle.channel.picture(puzzle.opening))
  tab.click(set_label(puzzle))
  repair(tab, puzzle)
  tab.click("Melt the frames")
  wait(500ms)
  expect heading(tab) == "Seamless!"
  expect tab.texts(css(".reading span")) == ["30 px too high", "Perfect"]
  expect shows(tab, cabinet.inset(-20), picture, point => point)

  tab.click(css(".reading[aria-pressed=false]"))
  wait(500ms)
  expect shows(tab, cabinet, picture, point => point + Point(0, 30))
  expect heading(tab) == "Seamless!"
}

test "the film moves until it's paused, and the frames melt even then" {
  set_time_limit(120s)
  tab = open_shop(is_still: false)
  at_first = some_pixels(tab)
  wait(2s)
  tab.click("Pause")
  wait(500ms)
  paused = some_pixels(tab)
  expect paused != at_first
  wait(2s)
  expect some_pixels(tab) == paused

  tab.click("Show me which")
  tab.click("Melt the frames")
  wait(1800ms)
  melting = some_pixels(tab)
  wait(1500ms)
  expect melting != paused and some_pixels(tab) != melting
}

// By now the top tier has all but faded, and the next has sunk away from under it.
test "midway through the melt, no dark line is left where cabinets met" {
  set_time_limit(120s)
  (tab, puzzle) = (open_shop(is_still: false), first_puzzle())
  click_all(tab, ["Pause", set_label(puzzle)])
  repair(tab, puzzle)
  tab.click("Melt the frames")
  wait(2s)

  (picture, scale) = (puzzle.channel.picture(puzzle.opening), canvas_scale(tab))
  (left, right) = (puzzle.sets[1].cabinet, puzzle.sets[2].cabinet)
  beneath = List.filled_by(10, i => Point(left.left + 40.0 * F64(i), left.bottom()))
  between = List.filled_by(6, i => Point(right.left, right.top + 20.0 + 30.0 * F64(i)))
  places = (beneath + between).filter(at => is_plain(picture, at))
  expect places.size >= 10
  for at in places {
    expect difference(pixel(tab, at, scale), color_at(picture, at)) <= 30
  }

  // The shop is still there, round the heap.
  expect difference(pixel(tab, Point(20, 400), scale), color_at(picture, Point(20, 400))) > 60
}

test "a melted job comes back with its frames gone, and its seam as it was left" {
  set_time_limit(120s)
  (tab, puzzle) = (open_shop(), first_puzzle())
  (cabinet, picture) = (puzzle.sets[puzzle.culprit].cabinet, puzzle.channel.picture(puzzle.opening))
  tab.click(set_label(puzzle))
  repair(tab, puzzle, short: 2)
  tab.click("Melt the frames")
  tab.reload()
  wait(500ms)
  expect shows(tab, cabinet, picture, point => point + Point(0, 20))
}

test "a paused tab that follows another to a new job shows its frames, and its first picture" {
  set_time_limit(120s)
  (tab, other) = (open_shop(), open_shop(seed: 408))
  puzzle = next_puzzle(Logbook {}, 408)
  wait(500ms)
  expect_just_the_culprit_is_out(tab, puzzle, puzzle.opening)

  // Starting over deals the same puzzle again.
  framed = some_pixels(tab)
  click_all(other, ["Show me which", "Melt the frames"])
  wait(500ms)
  expect some_pixels(tab) != framed
  click_all(other, ["Start over", "Wipe it"])
  wait(500ms)
  expect some_pixels(tab) == framed
}

test "each room's film starts at its opening picture, with no chalk, and a melted job stays melted" {
  set_time_limit(180s)
  (tab, job) = (open_shop(is_still: false, seed: 408), next_puzzle(Logbook {}, 408))
  puzzle = practice_puzzle(Choices {}, 408, 0)
  click_all(tab, ["Show me which", "Melt the frames", "Chalk the lines"])
  wait(1s)
  click_all(tab, ["Pause", "Practice"])
  wait(500ms)
  expect_just_the_culprit_is_out(tab, puzzle, puzzle.opening)

  click_all(tab, ["Chalk the lines", "Play"])
  wait(2s)
  click_all(tab, ["Pause", "Back to the shop"])
  wait(500ms)
  returned = some_pixels(tab)
  expect tab.is_visible("Play") and are_painted(tab, telltales(job, job.culprit, job.opening), true)
  tab.set_reduced_motion(true)
  tab.reload()
  wait(500ms)
  expect some_pixels(tab) == returned
}
