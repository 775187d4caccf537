import test_tabs { BrowserTab, css, wait }
import ./helpers {
  chalk_words, click_all, first_puzzle, has_heap_of, heading, knobs, lamps, lit_knobs, open_shop,
  open_with_full_storage, progress, repair, set_label, stored_text, switches, usual_seed,
}
import ./rules/fixtures { eleven_jobs }
import ./rules/practice { practice_puzzle }
import ./rules/puzzle { Puzzle }

with test_tabs

fn dealt(number: Int, choices: Choices = Choices {}) -> Puzzle {
  practice_puzzle(choices, usual_seed, number)
}

fn chosen(tab: BrowserTab) -> List<Text> { tab.texts(css("option:checked")) }

fn sizes_offered(tab: BrowserTab) -> Text { tab.texts(css("option"))[4..14].join(", ") }

test "practice deals just the sort of puzzle that's chosen, at any stage" {
  set_time_limit(120s)
  tab = open_shop()
  tab.click("Practice")
  expect tab.has_text(css("h1"), "Practice room") and tab.count(css(".scorecard")) == 0
  expect chosen(tab) == ["Position", "40 px", "The High Seas"] and has_heap_of(tab, dealt(0))
  tab.type("Fault", "Timing")
  expect chosen(tab) == ["Timing", "1000 ms", "The High Seas"]
  expect sizes_offered(tab)
    == "1000 ms, 750 ms, 500 ms, 400 ms, 300 ms, 200 ms, 150 ms, 100 ms, 75 ms, 50 ms"

  tab.type("Size", "300 ms")
  tab.type("Channel", "Rocket Patrol")
  expect tab.name_of(css("canvas")) == "Rocket Patrol, playing across a heap of televisions"
  tab.click("Chalk the lines")
  expect heading(tab) == "It's the marked set" and chalk_words(tab).contains(" and ")
  tab.click("Hint")
  expect lit_knobs(tab) == ["Timing"]
  click_all(tab, ["Melt the frames", "Put the frames back"])
  expect tab.texts(css(".reading > *"))[..2] == ["As found", "300 ms late"]
  expect switches(tab) == ["Put the frames back*", "Chalk the lines*"]

  tab.type("Fault", "Tilt")
  expect chosen(tab) == ["Tilt", "4.8°", "Rocket Patrol"] and heading(tab) == "Which set is wrong?"
  expect switches(tab) == ["Chalk the lines"] and chalk_words(tab) == ""
  click_all(tab, ["Show me which", "Melt the frames"])
  expect tab.texts(css(".reading span"))[0].starts_with("4.8° ")
  expect switches(tab) == ["Put the frames back", "Chalk the lines"]

  // The choices last until a reload.
  click_all(tab, ["Back to the shop", "Practice"])
  expect chosen(tab) == ["Tilt", "4.8°", "Rocket Patrol"]
  tab.reload()
  tab.click("Practice")
  expect chosen(tab) == ["Position", "40 px", "The High Seas"]
}

test "practice leaves the job in hand and the scorecard just as they were" {
  set_time_limit(120s)
  tab = open_shop()
  tab.click("Set 1")
  saved = stored_text(tab)
  tab.click("Practice")
  for number in 0..3 {
    puzzle = dealt(number)
    for after in reverse 0..=number { tab.click(set_label(puzzle, after: after)) }
    expect heading(tab) == (if number == 0 { "Well spotted!" } else { "That's the one" })
    repair(tab, puzzle)
    tab.click("Melt the frames")
    expect heading(tab) == "Seamless!" and stored_text(tab) == saved
    tab.click("Another one")
  }

  click_all(tab, ["Chalk the lines", "Back to the shop"])
  expect progress(tab) == "Day 1, job 1 of 12" and tab.is_visible("Set 1, tested OK")
  expect tab.has_text(css(".bench p"), "2 picks left.") and switches(tab).is_empty()
  expect lamps(tab) == 0 and stored_text(tab) == saved and tab.stored_keys(:local) == ["logbook"]
  tab.click("Set 13")
  expect heading(tab) == "That's the one"
}

test "an address's seed repeats its practice puzzles after a reload, which returns to the shop" {
  set_time_limit(120s)
  tab = open_shop()
  thirty = Choices { rung: 1 }
  for _ in 0..2 {
    tab.click("Practice")
    tab.type("Size", "30 px")
    expect has_heap_of(tab, dealt(1, choices: thirty)) and not has_heap_of(tab, first_puzzle())
    tab.click("Another one")
    expect has_heap_of(tab, dealt(2, choices: thirty))
    expect not has_heap_of(tab, dealt(1, choices: thirty)) and not has_heap_of(tab, first_puzzle())
    tab.click("Show me which")
    tab.reload()
    expect has_heap_of(tab, first_puzzle()) and heading(tab) == "Which set is wrong?"
    expect progress(tab) == "Day 1, job 1 of 12" and tab.count(css(".sticker")) == 0
  }
}

test "another tab doesn't disturb practice, and the shop is then as that tab left it" {
  set_time_limit(120s)
  (first, second) = (open_shop(book: eleven_jobs), open_shop())
  click_all(first, ["Practice", "Show me which", "Turn Zoom up", "Turn Zoom up", "Chalk the lines"])
  before = first.screen()
  click_all(second, ["Show me which", "Melt the frames", "Close the shop"])
  expect first.screen() == before and knobs(first) == "0 0 +2 0 0"
  expect first.count(css(".certificate")) == 0 and switches(first) == ["Chalk the lines*"]

  first.click("Back to the shop")
  for tab in [first, second] {
    expect tab.texts(css(".certificate small"))[0] == "Closing time, day 1. Your rank is"
  }
}

test "practice is offered at every stage of a job, which is then just as it was left" {
  set_time_limit(120s)
  tab = open_shop(book: eleven_jobs)
  for step in ["Mute", "Show me which", "Hint", "Melt the frames", "Close the shop"] {
    tab.click(step)
    (screen, saved) = (tab.screen(), stored_text(tab))
    tab.click("Practice")
    expect heading(tab) == "Which set is wrong?" and tab.is_focused(css(".bench h2"))
    click_all(tab, ["Chalk the lines", "Turn Tilt up", "Melt the frames", "Put the frames back"])
    tab.click("Back to the shop")
    expect tab.screen() == screen and stored_text(tab) == saved
    expect tab.count(css("[role=switch]:checked")) == 0
  }
}

test "the bench invites a newcomer to practice, for as long as the scorecard is empty" {
  set_time_limit(120s)
  (tab, invitation) = (open_shop(), "Try the practice room first.")
  tab.click(invitation)
  expect tab.has_text(css("h1"), "Practice room") and not tab.is_visible(invitation)
  click_all(tab, ["Back to the shop", "Show me which"])
  expect tab.is_visible(invitation)
  click_all(tab, ["Melt the frames", "Next job"])
  expect not tab.is_visible(invitation)
  click_all(tab, ["Start over", "Wipe it"])
  expect tab.is_visible(invitation)
}

test "practice works by keyboard, and a choice keeps the focus while it deals" {
  set_time_limit(120s)
  tab = open_shop()
  tab.press_in("Practice", "enter")
  for key in ["tab", "tab", "space"] { tab.press(key) }
  expect heading(tab) == "It's the marked set" and tab.is_focused(css(".bench h2"))
  tab.focus("Size")
  for _ in 0..2 { tab.press("down") }
  expect chosen(tab)[1] == "20 px" and heading(tab) == "Which set is wrong?"
  expect tab.is_focused("Size")

  for key in ["tab", "tab", "enter"] { tab.press(key) }
  expect has_heap_of(tab, dealt(3, choices: Choices { rung: 2 }))
  expect tab.is_focused(css(".bench h2"))
  tab.press_in("Back to the shop", "enter")
  expect has_heap_of(tab, first_puzzle()) and tab.is_focused(css(".bench h2"))
}

test "on a phone or a laptop, the picture, the knobs and the chalk switch are in sight together" {
  set_time_limit(120s)
  (width, height) = each((390, 844), (375, 740), (1280, 680))
  tab = open_shop()
  tab.resize(width, height)
  click_all(tab, ["Practice", "Show me which"])
  wait(500ms)
  expect not tab.overflows_horizontally(css("html"))
  for part in ["canvas", ".knobs", ".switch"] {
    box = tab.bounding_box(css(part))
    expect box.y >= 0.0 and box.y + box.height <= F64(height)
  }
}

test "where the browser can't save, the job in hand still outlasts practice" {
  set_time_limit(120s)
  tab = open_with_full_storage()
  click_all(tab, ["Set 13", "Turn Vertical down", "Practice", "Show me which"])
  click_all(tab, ["Turn Zoom up", "Back to the shop"])
  expect heading(tab) == "Well spotted!" and knobs(tab) == "0 -1 0 0 0"
}

test "with no seed in the address, practice deals new heaps after a reload" {
  set_time_limit(120s)
  tab = open_shop(seed: none)
  var heaps = Set<Text>()
  for _ in 0..2 {
    for step in ["Practice", "Another one"] {
      tab.click(step)
      heaps.add("{tab.bounding_boxes(css(".set"))}")
    }

    tab.reload()
  }

  expect heaps.size == 4
}

test "on a phone that's held sideways, the certificate's Practice isn't hidden once it has the focus" {
  set_time_limit(120s)
  tab = open_shop(book: eleven_jobs)
  tab.resize(667, 375)
  click_all(tab, ["Show me which", "Melt the frames", "Close the shop"])
  tab.press("shift+tab")
  wait(1s)
  (practice, tomorrow) = (tab.bounding_box("Practice"), tab.bounding_box("Open up tomorrow"))
  expect tab.is_focused("Practice") and 0.0 <= practice.y <= tomorrow.y - practice.height
}

test "a hint in practice outlasts All to 0, but reaches neither the next puzzle nor the job" {
  set_time_limit(120s)
  tab = open_shop()
  click_all(tab, ["Set 13", "Practice", "Show me which", "Hint"])
  expect lit_knobs(tab) == ["Horizontal"]
  click_all(tab, ["Turn Zoom up", "Turn Tilt down"])
  expect knobs(tab) == "0 0 +1 -1 0"
  tab.click("All to 0")
  expect knobs(tab) == "0 0 0 0 0" and lit_knobs(tab) == ["Horizontal"]
  click_all(tab, ["Another one", "Show me which"])
  expect lit_knobs(tab).is_empty()
  tab.click("Hint")
  expect lit_knobs(tab).size == 1
  tab.click("Back to the shop")
  expect heading(tab) == "Well spotted!" and lit_knobs(tab).is_empty()
}
