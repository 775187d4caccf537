import test_tabs { css, wait }
import ./helpers { first_puzzle, heading, knobs, lamps, open_shop, progress, repair, set_label }
import ./rules/fixtures { eleven_jobs }

with test_tabs

test "picking the faulty set marks it, and ends the search" {
  (tab, puzzle) = (open_shop(), first_puzzle())
  expect tab.name_of(css("canvas")) == "The High Seas, playing across a heap of televisions"
  expect tab.count(css(".set")) == 13
  button = tab.bounding_box(set_label(puzzle))
  tab.click(set_label(puzzle))
  expect heading(tab) == "Well spotted!" and tab.count(css(".set")) == 0
  expect tab.bounding_box(css(".over")) == button
}

test "a wrong pick gets a sticker, and costs one pick however often it's clicked" {
  (tab, puzzle) = (open_shop(), first_puzzle())
  tab.double_click(set_label(puzzle, after: 1))
  expect tab.is_visible("{set_label(puzzle, after: 1)}, tested OK")
  expect tab.count(css(".sticker")) == 1 and tab.has_text(css(".bench p"), "2 picks left.")
  tab.click(set_label(puzzle))
  expect heading(tab) == "That's the one"
}

test "three wrong picks have the faulty set pointed out" {
  (tab, puzzle) = (open_shop(), first_puzzle())
  for after in 1..=3 { tab.click(set_label(puzzle, after: after)) }
  expect heading(tab) == "It's the marked set"
}

test "a round can be played from the keyboard" {
  (tab, puzzle) = (open_shop(), first_puzzle())
  tab.press_in(set_label(puzzle), "enter")
  for key in ["tab", "tab", "down", "down", "down"] { tab.press(key) }
  tab.press_in("Melt the frames", "enter")
  expect heading(tab) == "Seamless!" and tab.is_focused(css(".bench h2"))
}

test "the whole heap and all its knobs are in sight together, on a phone or a laptop" {
  (width, height) = each((375, 740), (820, 1180), (1280, 680))
  tab = open_shop()
  tab.resize(width, height)
  tab.click("Show me which")
  expect not tab.overflows_horizontally(css("html"))
  for part in ["canvas", ".knobs"] {
    box = tab.bounding_box(css(part))
    expect box.y >= 0.0 and box.y + box.height <= F64(height)
  }
}

test "muting outlasts a reload" {
  tab = open_shop()
  tab.click("Mute")
  tab.reload()
  tab.click("Unmute")
  expect tab.is_visible("Mute")
}

test "a double click on Melt doesn't skip the verdict, however long that is" {
  tab = open_shop()
  tab.resize(1280, 720)
  tab.click("Show me which")
  for label in ["Horizontal", "Zoom", "Tilt", "Timing"] { tab.click("Turn {label} up") }
  tab.double_click("Melt the frames")
  expect heading(tab) == "There's still a seam" and lamps(tab) == 1
}

test "random clicks and reloads never break the page" {
  set_time_limit(120s)
  open_shop().run_random_steps(40)
}

test "on short and narrow screens, each stage of a job opens with its heading in sight" {
  set_time_limit(120s)
  (width, height) = each((320, 568), (568, 320), (667, 375), (1280, 500))
  tab = open_shop(book: eleven_jobs)
  tab.resize(width, height)
  for step in ["Show me which", "Melt the frames", "Close the shop", "Open up tomorrow"] {
    tab.click(step)
    wait(1s)
    box = tab.bounding_box(css(if step == "Close the shop" { "dialog h2" } else { ".bench h2" }))
    expect box.y >= 0.0 and box.y + box.height <= F64(height)
  }
}

test "the picture is large enough to play a job on, in narrow windows as in roomy ones" {
  set_time_limit(120s)
  (width, height, least) = each(
    (412, 380, 206.0),
    (500, 490, 250.0),
    (683, 650, 342.0),
    (360, 310, 200.0),
    (320, 180, 200.0),
    (1280, 800, 872.0),
    (844, 390, 448.5),
    (390, 844, 374.0),
  )
  (tab, puzzle) = (open_shop(), first_puzzle())
  tab.resize(width, height)
  expect tab.bounding_box(css("canvas")).width >= least
  tab.click(set_label(puzzle))
  repair(tab, puzzle)
  tab.click("Melt the frames")
  expect heading(tab) == "Seamless!"
  wait(1s)
  tab.click("Next job")
  expect progress(tab) == "Day 1, job 2 of 12"
}

test "in a phone's split screen, the whole picture is in sight while a knob is turned" {
  tab = open_shop()
  tab.resize(412, 380)
  tab.click("Show me which")
  for label in ["Turn Horizontal up", "Turn Timing down"] {
    tab.click(label)
    (picture, button) = (tab.bounding_box(css("canvas")), tab.bounding_box(label))
    expect picture.width >= 206.0 and not picture.overlaps(button)
    expect [picture, button].all(box => box.y >= 0.0 and box.y + box.height <= 380.0)
  }

  expect knobs(tab) == "+1 0 0 0 -1"
}

test "the README's example goes as it says" {
  (tab, sets) = (open_shop(is_still: false), first_puzzle().sets)
  bottom_right = sets.max_by(set => (set.cabinet.bottom(), set.cabinet.right()))
  expect bottom_right == some(sets[12])
  tab.click("Set 13")
  expect heading(tab) == "Well spotted!"
  for _ in 0..3 { tab.click("Turn Vertical down") }
  tab.click("Melt the frames")
  expect heading(tab) == "Seamless!"
  expect tab.texts(css(".reading > *"))[..2] == ["As found", "30 px too high"]
  expect tab.texts(css(".scorecard td"))[..2] == ["Position", "30 px"]
}
