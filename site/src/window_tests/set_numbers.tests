// The sets that the bench names show their numbers.
import test_tabs { BoundingBox, BrowserTab, css }
import /site/src/helpers { chalk_words, click_all, film_time, first_puzzle, open_shop, step_on }
import /site/src/rules/geometry { Rect }
import /site/src/rules/logbook { Logbook }
import /site/src/rules/puzzle { next_puzzle }
import ./pixels { canvas, canvas_scale, lines_drawn, sharpen }

with test_tabs

fn numbers(tab: BrowserTab) -> Text { tab.texts(css(".set-number")).join(" ") }

test "the chalk, the bench's words and the sets' numbers all follow the steps" {
  set_time_limit(180s)
  (tab, puzzle) = (open_shop(), first_puzzle())
  sharpen(tab)
  for step in ["Set 13", "Melt the frames", "Chalk the lines"] {
    expect numbers(tab) == ""
    tab.click(step)
  }

  expect numbers(tab) == "7 11 12"
  tab.click("Put the frames back")
  expect numbers(tab) == "7 11 12"
  tab.click("Step on")
  expect chalk_words(tab) == "Follow the chalk to Sets 7 and 11." and numbers(tab) == "7 11"
  expect lines_drawn(tab, puzzle, 0.25) == 2 and lines_drawn(tab, puzzle, 0.0) < 3
  step_on(tab, 6)
  expect chalk_words(tab) == "Follow the chalk to Sets 7 and 12." and numbers(tab) == "7 12"
  expect film_time(tab) == "1.75 s" and lines_drawn(tab, puzzle, 1.75) == 2
  tab.click(css(".reading[aria-pressed=false]"))
  expect film_time(tab) == "1.75 s" and numbers(tab) == "7 12"
  tab.click("Next job")
  expect film_time(tab) == "0.00 s" and numbers(tab) == ""
}

test "sets show their numbers only while the bench names them" {
  set_time_limit(120s)
  tab = open_shop()
  tab.click("Practice")
  steps = [
    ("Chalk the lines", "2 4"),
    ("Chalk the lines", ""),
    ("Chalk the lines", "2 4"),
    ("Play", ""),
    ("Pause", "2 4"),
    ("Back to the shop", ""),
  ]
  for (step, shown) in steps {
    tab.click(step)
    expect numbers(tab) == shown and chalk_words(tab).is_empty() == shown.is_empty()
  }
}

// Where a box on the page lies in the shop window.
fn in_window(tab: BrowserTab, box: BoundingBox) -> Rect {
  (frame, scale) = (tab.bounding_box(canvas), canvas_scale(tab))
  Rect {
    left: (box.x - frame.x) / scale,
    top: (box.y - frame.y) / scale,
    width: box.width / scale,
    height: box.height / scale,
  }
}

// Seed 9's Set 11 has the thinnest frame that a number can go on, with another set beneath it.
test "each number is on its own set and clear of every screen, in a window of any size" {
  set_time_limit(120s)
  (seed, named) = each((9, [7, 11, 12][..]), (21, [6, 10, 11][..]), (123, [5, 9, 11, 12][..]))
  (tab, puzzle) = (open_shop(seed: seed), next_puzzle(Logbook {}, seed))
  click_all(tab, ["Show me which", "Melt the frames", "Chalk the lines"])
  for (width, height) in [(568, 320), (390, 844), (1280, 680), (1920, 1080)] {
    tab.resize(width, height)
    boxes = tab.bounding_boxes(css(".set-number")).map(box => in_window(tab, box))
    expect boxes.size == named.size
    for i, box in boxes {
      expect puzzle.sets[named[i] - 1].cabinet.contains(box.center())
      for set in puzzle.sets {
        (across, down) = set.screen().overlap(box)
        expect min(across, down) < 0.0
      }
    }
  }
}
