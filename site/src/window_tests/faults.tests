// The fault is painted on just its own set, and the knobs change it as the page says.
import test_tabs { css, wait }
import /site/src/channels/channel { Channel }
import /site/src/helpers { first_puzzle, heading, job_on, open_shop, repair, set_label }
import /site/src/rules/fault { Knob }
import /site/src/rules/geometry { Point, Rect, window_width }
import /site/src/rules/logbook { Job, Logbook }
import /site/src/rules/puzzle { next_puzzle }
import ./pixels {
  are_painted, canvas, canvas_scale, expect_just_the_culprit_is_out, is_plain, pixel, shows,
  some_pixels, spread, telltales,
}

with test_tabs

test "exactly one screen differs from the film, and it's under the button that wins" {
  set_time_limit(120s)
  (tab, puzzle) = (open_shop(), first_puzzle())
  picture = puzzle.channel.picture(puzzle.opening)
  frame = tab.bounding_box(canvas)
  for i, set in puzzle.sets {
    // The glare and the shadow on the glass don't reach this far in.
    screen = set.screen()
    clear = Rect {
      left: screen.left + 34.0,
      top: screen.top + 34.0,
      width: screen.width - 34.0,
      height: screen.height - 34.0,
    }

    is_culprit = i == puzzle.culprit
    expect shows(
      tab,
      clear.inset(12),
      picture,
      point => point,
      side: if is_culprit { 7 } else { 3 },
    ) != is_culprit

    button = tab.bounding_box("Set {i + 1}")
    corner = Point(button.x + button.width - frame.x, button.y + button.height - frame.y)
    expect (
      corner * window_width / frame.width - Point(set.cabinet.right(), set.cabinet.bottom())
    ).length() < 1.0
  }
}

test "two stray clicks of any knob leave just the seam that the page says" {
  set_time_limit(120s)
  knob = each(Knob.all)
  (tab, puzzle) = (open_shop(), first_puzzle())
  set = puzzle.sets[puzzle.culprit]
  center = set.screen().center()
  tab.click(set_label(puzzle))
  repair(tab, puzzle)
  for _ in 0..2 { tab.click("Turn {knob.label} down") }
  tab.click("Melt the frames")
  wait(500ms)

  expect heading(tab) == "There's still a seam"
  words = [
    "20 px too far left",
    "20 px too low",
    "12.0% too small",
    "8.0° counterclockwise",
    "500 ms late",
  ]
  expect tab.texts(css(".reading[aria-pressed=true] span")) == [words[Int(knob)]]
  expect not shows(tab, set.cabinet, puzzle.channel.picture(puzzle.opening), point => point)
  picture = puzzle.channel.picture(puzzle.opening - (if knob == :timing { 0.5 } else { 0.0 }))
  expect shows(tab, set.cabinet, picture, point => match knob {
    :horizontal => point + Point(20, 0)
    :vertical => point - Point(0, 20)
    :zoom => center + (point - center) / 0.88
    :tilt => center + (point - center).turned(8.0.to_radians())
    :timing => point
  })
}

test "on every channel, each knob's fault is painted on just its set, and its cure removes it" {
  set_time_limit(120s)
  (channel, knob) = (each(Channel.all), each(Knob.all))
  (book, seed, puzzle) = job_on(channel, knob)
  expect puzzle.channel == channel
  tab = open_shop(seed: seed, book: book)
  expect_just_the_culprit_is_out(tab, puzzle, puzzle.opening)

  tab.click(set_label(puzzle))
  repair(tab, puzzle)
  wait(500ms)
  expect are_painted(tab, telltales(puzzle, puzzle.culprit, puzzle.opening), false)
}

test "a late set stays late as the film plays, and the next job starts on its own first picture" {
  set_time_limit(120s)
  (book, seed, puzzle) = job_on(:orbit, :timing)
  tab = open_shop(seed: seed, book: book)
  tab.click("Play")
  wait(3s)
  tab.click("Pause")
  wait(500ms)
  expect_just_the_culprit_is_out(tab, puzzle, puzzle.opening + 3.0)

  tab.click(set_label(puzzle))
  tab.click("Melt the frames")
  tab.click("Next job")
  wait(500ms)
  done = Job { kind: :timing, size: 30, was_noticed: true, was_seamless: false }
  next = next_puzzle(Logbook { jobs: book.jobs + [done] }, seed)
  expect_just_the_culprit_is_out(tab, next, next.opening)

  // The frames are back too, just as a fresh page paints them.
  carried_on = some_pixels(tab)
  tab.reload()
  wait(500ms)
  expect some_pixels(tab) == carried_on
}

// Such a fault moves an outline by about a pixel, so this reads the mixed colors on the outlines
// themselves, and only expects them to change.
test "the smallest fault of each knob still reaches the screen" {
  set_time_limit(120s)
  (book, seed, puzzle) = job_on(:sea, each(Knob.all), wins: 4)
  expect puzzle.fault.size() == 2
  (picture, screen) = (puzzle.channel.picture(puzzle.opening), puzzle.sets[puzzle.culprit].screen())
  corners = picture
    .flat_map(shape => shape.outline)
    .filter(at => screen.inset(14).contains(at) and not is_plain(picture, at))
  places = spread(corners, 12)

  tab = open_shop(seed: seed, book: book)
  scale = canvas_scale(tab)
  as_found = places.map(at => pixel(tab, at, scale))
  tab.click(set_label(puzzle))
  repair(tab, puzzle)
  wait(500ms)
  expect places.map(at => pixel(tab, at, scale)) != as_found
}
