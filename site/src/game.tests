// The job in hand, through reloads and across tabs. Seed 9's first puzzle has Set 13 30 px too
// high.
import json
import random
import test_tabs { BrowserTab, css }
import ./helpers {
  click_all, first_puzzle, has_heap_of, heading, knobs, lamps, open_shop, open_with_full_storage,
  progress, set_label, stored_text, usual_seed,
}
import ./rules/fixtures { eleven_jobs }
import ./rules/logbook { Logbook }
import ./rules/puzzle { Puzzle, next_puzzle }
import ./rules/saved

with test_tabs

fn position(tab: BrowserTab) -> List<Text> { tab.texts(css(".scorecard td"))[1..3] }

fn stored_job(tab: BrowserTab) -> Progress {
  Progress.open(saved.read(stored_text(tab)) else panic("nothing is saved"), 0, false)
}

// Stores a scorecard as the page saved it before it kept a job, with every job spotted and
// seamless.
fn open_old_scorecard(jobs: Size) -> BrowserTab {
  line = `{"kind":"tilt","size":8,"was_noticed":true,"was_seamless":true}`
  tab = open_shop()
  tab.store(
    :local,
    "logbook",
    `{"jobs":[` + List.filled(jobs, line).join(",") + "]}",
    is_heard: false,
  )
  tab.reload()
  tab
}

test "a wrong pick and being shown the answer both outlast a reload, so the job isn't spotted" {
  set_time_limit(120s)
  tab = open_shop()
  tab.click("Set 1")
  tab.reload()
  expect tab.is_visible("Set 1, tested OK") and tab.has_text(css(".bench p"), "2 picks left.")
  tab.click("Show me which")
  tab.reload()
  expect heading(tab) == "It's the marked set"
  for _ in 0..3 { tab.click("Turn Vertical down") }
  tab.click("Melt the frames")
  expect heading(tab) == "Seamless!" and position(tab) == ["none yet", "0 of 1"]
}

test "a spot, a hint, the knobs and the verdict all outlast a reload" {
  set_time_limit(120s)
  tab = open_shop()
  click_all(tab, ["Set 13", "Hint", "Turn Vertical down", "Turn Zoom up"])
  tab.reload()
  expect heading(tab) == "Well spotted!" and knobs(tab) == "0 -1 +1 0 0"
  expect tab.has_text(css(".bench p"), "The manual says to turn Vertical,")

  tab.click("Melt the frames")
  for _ in 0..2 { tab.reload() }
  expect heading(tab) == "There's still a seam"
  expect tab.texts(css(".reading[aria-pressed=true] > *"))
    == ["Your repair", "20 px too high", "6.0% too large"]
  expect progress(tab) == "Day 1, job 1 of 12" and lamps(tab) == 1
  expect position(tab) == ["30 px", "1 of 1"]
}

test "a day's certificate can be opened after a reload, and stays open until tomorrow" {
  set_time_limit(120s)
  tab = open_old_scorecard(11)
  click_all(tab, ["Show me which", "Melt the frames"])
  tab.reload()
  expect progress(tab) == "Day 1, job 12 of 12"
  tab.click("Close the shop")
  tab.reload()
  expect tab.texts(css(".certificate p"))
    == ["Today you spotted 11 of 12 faults at the first pick, and made 11 seamless repairs."]
  tab.click("Open up tomorrow")
  tab.reload()
  expect progress(tab) == "Day 2, job 1 of 12" and tab.count(css(".certificate")) == 0
}

test "a job that was dealt at random and never touched comes back, even in a new tab" {
  set_time_limit(120s)
  tab = open_shop(seed: none)
  puzzle = stored_job(tab).round.puzzle
  expect has_heap_of(tab, puzzle)
  tab.reload()
  expect has_heap_of(tab, puzzle)
  tab.close()

  later = open_shop(seed: none)
  expect has_heap_of(later, puzzle)
  click_all(later, [set_label(puzzle), "Melt the frames"])
  expect later.texts(css(".reading span"))[0]
    == puzzle.fault.knob.describe(puzzle.fault.clicks * puzzle.fault.step)
  expect later.count(css(".lamps .noticed")) == 1
}

test "two tabs play one job, and each pauses by itself" {
  set_time_limit(120s)
  tabs = [open_shop(), open_shop()]
  tabs[0].click("Set 1")
  expect tabs[1].is_visible("Set 1, tested OK")
  tabs[1].click("Set 13")
  for tab in tabs { expect heading(tab) == "That's the one" }
  tabs[0].click("Melt the frames")
  for tab in tabs {
    expect heading(tab) == "There's still a seam" and lamps(tab) == 1
    expect position(tab) == ["none yet", "0 of 1"]
  }

  tabs[1].click("Next job")
  missed = Job { kind: :position, size: 30, was_noticed: false, was_seamless: false }
  second = next_puzzle(Logbook { jobs: [missed] }, usual_seed)
  for tab in tabs {
    expect progress(tab) == "Day 1, job 2 of 12" and has_heap_of(tab, second)
  }

  tabs[0].click("Play")
  expect tabs[0].is_visible("Pause") and tabs[1].is_visible("Play")
}

test "an address's seed replaces a job until it's begun, and then deals only the later ones" {
  set_time_limit(120s)
  tab = open_shop(seed: none)
  expect not has_heap_of(tab, first_puzzle())
  tab.visit("/?seed=9")
  expect has_heap_of(tab, first_puzzle())
  tab.click("Set 1")
  tab.visit("/?seed=11")
  expect has_heap_of(tab, first_puzzle()) and tab.is_visible("Set 1, tested OK")
  tab.click("Set 13")
  expect heading(tab) == "That's the one"
  click_all(tab, ["Melt the frames", "Next job"])
  expect has_heap_of(tab, next_puzzle(stored_job(tab).earlier, 11))
}

test "a tab follows the job that another's address deals, and deals the next by its own" {
  set_time_limit(120s)
  (first, second) = (open_shop(seed: 11), open_shop())
  for tab in [first, second] { expect has_heap_of(tab, first_puzzle()) }
  click_all(first, ["Set 13", "Melt the frames", "Next job"])
  expect has_heap_of(second, next_puzzle(stored_job(first).earlier, 11))
}

test "a damaged job gives way to a fresh one, and the scorecard is kept" {
  set_time_limit(120s)
  (whole, damaged) =
    each((`"is_closed":false}}`, `"is_clo`), (`"is_melted":false`, `"is_melted":true`))
  tab = open_old_scorecard(3)
  tab.click("Show me which")
  (text, figures) = (stored_text(tab), tab.texts(css(".scorecard td")))
  expect text.contains(whole) and figures.has("3 of 3")
  tab.store(:local, "logbook", text.replace(whole, damaged), is_heard: false)
  tab.reload()
  expect progress(tab) == "Day 1, job 4 of 12" and heading(tab) == "Which set is wrong?"
  expect lamps(tab) == 3 and tab.texts(css(".scorecard td")) == figures
}

test "starting over drops the job in hand too" {
  set_time_limit(120s)
  tab = open_shop()
  click_all(tab, ["Set 1", "Set 13", "Melt the frames", "Next job", "Show me which"])
  click_all(tab, ["Start over", "Wipe it"])
  tab.reload()
  expect progress(tab) == "Day 1, job 1 of 12" and heading(tab) == "Which set is wrong?"
  expect tab.count(css(".sticker")) == 0 and lamps(tab) == 0
}

test "where the browser can't save, the game still plays" {
  set_time_limit(120s)
  tab = open_with_full_storage()
  click_all(tab, ["Set 13", "Turn Vertical down", "Melt the frames", "Next job"])
  tab.click("Show me which")
  expect progress(tab) == "Day 1, job 2 of 12" and heading(tab) == "It's the marked set"
  expect position(tab) == ["30 px", "1 of 1"] and stored_text(tab) == ""
}

// Makes moves in another tab, which this one doesn't hear of, as when it's frozen.
fn miss(tab: BrowserTab, moves: [Move]) {
  var other = stored_job(tab)
  for move in moves { other.make(move, usual_seed) }
  tab.store(:local, "logbook", json.encode(other.saved()), is_heard: false)
}

test "a tab that missed another's moves can't rescore a job, log it twice or skip the next" {
  set_time_limit(120s)
  tab = open_shop()
  miss(tab, [:pick(0)])
  tab.click("Set 13")
  expect heading(tab) == "That's the one"

  miss(tab, [:melt])
  tab.click("Melt the frames")
  expect lamps(tab) == 1 and position(tab) == ["none yet", "0 of 1"]

  miss(tab, [:next_job, :give_up, :melt])
  tab.click("Next job")
  expect progress(tab) == "Day 1, job 2 of 12" and lamps(tab) == 2

  // This pick was made on job 3, so it isn't job 4's first.
  tab.click("Next job")
  miss(tab, [:give_up, :melt, :next_job])
  tab.click("Set 1")
  expect progress(tab) == "Day 1, job 4 of 12" and not stored_job(tab).round.work().is_begun()
}

// The presses of a day's last job, drawn at random, and the first press of the next day.
fn draw_presses(seed: Int, puzzle: Puzzle) -> List<Text> {
  var rng = random.new(seed)
  wrong = rng.sample(List.filled_by(12, i => set_label(puzzle, after: i + 1)), seed % 4)
  var presses = copy wrong
  if wrong.size < 3 {
    presses.push(if seed % 2 == 0 { set_label(puzzle) } else { "Show me which" })
  }

  tools = Knob.all.map(knob => "Turn {knob.label} {if rng.chance(0.5) { "up" } else { "down" }}")
  presses.extend(rng.sample(tools + ["Hint", "All to 0"], 3))
  presses + ["Melt the frames", "Close the shop", "Open up tomorrow", "Set {rng.between(1, 13)}"]
}

// All that a tab says, and where its first set or its marked set stands.
fn sight(tab: BrowserTab) -> (Text, Text?) {
  (tab.screen(), tab.attribute(css(".over:first-of-type"), "style"))
}

test "a job that's played across tabs and reloads goes just as it does in one tab that stays open" {
  set_time_limit(300s)
  seed = each(0..4)
  alone = open_shop(book: eleven_jobs, browser: "another")
  tabs = [open_shop(book: eleven_jobs), open_shop()]
  for i, label in draw_presses(seed, next_puzzle(eleven_jobs, usual_seed)) {
    alone.click(label)
    tabs[i % 2].click(label)
    if (i + seed) % 3 == 0 { tabs[i % 2].reload() }
    for tab in tabs { expect sight(tab) == sight(alone) }
  }
}

// People's browsers hold this text, so no renaming in the code may change it.
test "what's saved is just the logbook's lines, the job's seed and what was done to it" {
  tab = open_shop()
  click_all(tab, ["Set 1", "Set 13", "Hint", "Turn Vertical down", "Turn Zoom up"])
  tab.click("Melt the frames")
  expect stored_text(tab)
    == `{"jobs":[{"kind":"position","size":30,"was_noticed":false,"was_seamless":false}],`
      + `"in_hand":{"number":0,"seed":9,`
      + `"work":{"cleared":[0],"finding":"later_pick","dials":[0,-1,1,0,0],"is_melted":true},`
      + `"has_hint":true,"is_closed":false}}`
}

test "a tab that couldn't save does so again once there's room, with the moves that it had made" {
  set_time_limit(120s)
  tab = open_with_full_storage()
  tab.click("Set 13")
  expect tab.stored_keys(:local).is_empty()
  tab.set_storage_full(false)
  tab.click("Turn Vertical down")
  tab.reload()
  expect heading(tab) == "Well spotted!" and knobs(tab) == "0 -1 0 0 0"
}

test "only a whole number counts as a seed, so nothing else replaces a job that isn't begun" {
  set_time_limit(120s)
  tab = open_shop()
  saved = stored_text(tab)
  for address in ["/?seed=abc", "/?seed=", "/?seed=9.5"] {
    tab.visit(address)
    expect has_heap_of(tab, first_puzzle()) and stored_text(tab) == saved
  }

  tab.click("Set 13")
  expect heading(tab) == "Well spotted!"
}
