import test_tabs { css, wait }
import ./helpers {
  chalk_words, click_all, film_time, has_heap_of, heading, open_shop, step_on, stored_text,
}
import ./rules/logbook { Logbook }
import ./rules/puzzle { next_puzzle }

with test_tabs

test "the buttons keep the focus, and step round the loop both ways" {
  tab = open_shop()
  tab.focus("Step back")
  for time in ["23.75 s", "23.50 s"] {
    tab.press("enter")
    expect film_time(tab) == time and tab.is_focused("Step back")
  }

  step_on(tab, 3)
  expect film_time(tab) == "0.25 s" and tab.is_focused("Step on") and tab.is_visible("Play")
}

test "stepping works at every stage of a job, whose moves leave the time alone until the next job" {
  set_time_limit(120s)
  tab = open_shop()
  moves = ["Set 1", "Set 13", "Turn Zoom up", "Melt the frames", "Put the frames back"]
  for i, move in moves {
    (time, saved) = (["0.25 s", "0.50 s", "0.75 s", "1.00 s", "1.25 s"][i], stored_text(tab))
    tab.click("Step on")
    expect stored_text(tab) == saved
    tab.click(move)
    expect film_time(tab) == time
  }

  tab.click("Next job")
  expect film_time(tab) == "0.00 s"
}

test "the bench's words follow the steps in practice, and each room starts at its opening picture" {
  set_time_limit(120s)
  tab = open_shop()
  step_on(tab, 2)
  tab.click("Practice")
  expect film_time(tab) == "0.00 s"
  tab.click("Chalk the lines")
  expect chalk_words(tab) == "Follow the chalk to Sets 2 and 4."
  step_on(tab, 4)
  expect film_time(tab) == "1.00 s" and chalk_words(tab) == "Follow the chalk to Sets 2, 4 and 6."
  tab.click("Back to the shop")
  expect film_time(tab) == "0.00 s"
}

test "stepping changes nothing that's saved or in another tab, and doesn't begin the job" {
  set_time_limit(120s)
  (first, second) = (open_shop(), open_shop())
  (saved, screen) = (stored_text(first), second.screen())
  step_on(first, 4)
  expect film_time(first) == "1.00 s" and film_time(second) == "0.00 s"
  expect second.screen() == screen
  expect stored_text(first) == saved and first.stored_keys(:local) == ["logbook"]

  first.visit("/?seed=21")
  expect has_heap_of(first, next_puzzle(Logbook {}, 21))
  first.click("Set 9")
  expect heading(first) == "Well spotted!"
}

test "two tabs step by themselves through each other's moves, until one deals a new puzzle" {
  set_time_limit(120s)
  (first, second) = (open_shop(), open_shop())
  for move in ["Set 13", "Melt the frames"] {
    first.click("Step on")
    click_all(second, ["Step back", move])
  }

  expect film_time(first) == "0.50 s" and film_time(second) == "23.50 s"
  second.click("Next job")
  expect film_time(first) == "0.00 s"
}

test "steps count from the opening picture, and pass over those that have a lone witness" {
  set_time_limit(120s)
  tab = open_shop(seed: 408)
  expect film_time(tab) == "0.99 s"
  tab.click("Step on")
  expect film_time(tab) == "1.24 s"
  tab.reload()
  tab.click("Step on")
  for (label, time) in [("Step on", "1.49 s"), ("Step on", "2.24 s"), ("Step back", "1.49 s")] {
    tab.click(label)
    expect film_time(tab) == time
  }
}

test "Play takes the stepper away and goes on from its picture, and steps count from the next pause" {
  set_time_limit(120s)
  tab = open_shop()
  step_on(tab, 8)
  expect film_time(tab) == "2.00 s"
  tab.click("Play")
  expect film_time(tab) == "" and not tab.is_visible("Step back") and not tab.is_visible("Step on")
  wait(600ms)
  tab.click("Pause")
  expect film_time(tab) == "2.60 s"
  tab.click("Step back")
  expect film_time(tab) == "2.35 s"
}

test "the step buttons are in sight with the picture, the knobs and the chalk switch, and cover none" {
  set_time_limit(120s)
  (width, height) = each((390, 844), (375, 740), (1280, 680))
  tab = open_shop()
  tab.resize(width, height)
  click_all(tab, ["Practice", "Chalk the lines"])
  wait(500ms)
  expect not tab.overflows_horizontally(css("html"))
  parts = [css("canvas"), css(".knobs"), css(".switch"), "Step back", "Step on"]
  boxes = parts.map(part => tab.bounding_box(part))
  for i, box in boxes {
    expect box.y >= 0.0 and box.y + box.height <= F64(height)
    expect box.x >= 0.0 and box.x + box.width <= F64(width)
    expect not boxes[..i].any(other => other.overlaps(box))
  }

  // The time has one more digit now.
  tab.click("Step back")
  expect parts[3..].map(part => tab.bounding_box(part)) == boxes[3..]
}
