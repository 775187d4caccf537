import json
import test_tabs { BrowserTab, css }
import ./helpers { first_puzzle, heading, open_shop, repair, set_label }

with test_tabs

fn smallest(tab: BrowserTab) -> Text { tab.texts(css(".scorecard .gauge")).join(", ") }

fn progress(tab: BrowserTab) -> Text { tab.texts(css(".progress")).join("") }

const blank = "none yet, none yet, none yet, none yet"

test "a fault that's spotted goes on the scorecard, and stays until the player starts over" {
  tab = open_shop()
  tab.click(set_label(first_puzzle()))
  expect smallest(tab) == blank
  tab.double_click("Melt the frames")
  expect smallest(tab) == "30 px, none yet, none yet, none yet"
  expect progress(tab) == "Day 1, job 1 of 12"
  expect tab.name_of(css(".lamps [role=img]")) == "Job 1: 30 px, spotted, seam left"

  tab.reload()
  tab.click("Start over")
  tab.press("escape")
  expect smallest(tab) == "30 px, none yet, none yet, none yet"
  expect progress(tab) == "Day 1, job 2 of 12"
  tab.click("Start over")
  tab.click("Wipe it")
  expect smallest(tab) == blank and progress(tab) == "Day 1, job 1 of 12"
}

test "a second pick doesn't count as noticing, and the next job starts afresh" {
  (tab, puzzle) = (open_shop(), first_puzzle())
  tab.click(set_label(puzzle, after: 1))
  tab.click(set_label(puzzle))
  tab.click("Hint")
  repair(tab, puzzle)
  tab.click("Melt the frames")
  expect smallest(tab) == blank
  expect tab.name_of(css(".lamps [role=img]")) == "Job 1: 30 px, missed, seamless"

  tab.click(css(".reading[aria-pressed=false]"))
  tab.click("Next job")
  expect progress(tab) == "Day 1, job 2 of 12" and tab.count(css(".sticker")) == 0
  tab.click("Show me which")
  expect tab.count(css(".lit")) == 0 and tab.count(css(".turned")) == 0
  tab.click("Melt the frames")
  expect tab.texts(css(".reading[aria-pressed=true] small")) == ["Your repair"]
}

test "the twelfth job ends a day, whose certificate counts only that day's jobs" {
  yesterday = List.filled(12, Job { kind: :tilt, size: 8, was_noticed: true, was_seamless: true })
  spotted = List.filled(4, Job { kind: :timing, size: 16, was_noticed: true, was_seamless: false })
  missed = List.filled(7, Job { kind: :timing, size: 4, was_noticed: false, was_seamless: true })
  tab = open_shop()
  tab.store(:local, "logbook", json.encode(Logbook { jobs: yesterday + spotted + missed }))
  tab.click("Show me which")
  tab.click("Melt the frames")
  expect progress(tab) == "Day 2, job 12 of 12"

  tab.click("Close the shop")
  expect tab.texts(css(".certificate h2")) == ["Aerial wiggler"]
  expect tab.texts(css(".certificate p"))
    == ["Today you spotted 4 of 12 faults at the first pick, and made 7 seamless repairs."]
  expect tab.texts(css(".certificate td")).join("|")
    == "Position|none yet|0 of 1|Scale|none yet|0 of 0|Tilt|3.2°|12 of 12|Timing|400 ms|4 of 11"
  tab.click("Open up tomorrow")
  expect progress(tab) == "Day 3, job 1 of 12" and heading(tab) == "Which set is wrong?"
}

test "two tabs share the logbook, and one carries on after the other wipes it" {
  (first, second) = (open_shop(), open_shop())
  for tab in [first, second] { tab.click("Show me which") }
  for tab in [first, second] { tab.click("Melt the frames") }
  expect first.count(css(".lamps [role=img]")) == 2
  second.click("Start over")
  second.click("Wipe it")
  first.click("Next job")
  expect progress(first) == "Day 1, job 1 of 12"
}
