// The job in hand, through reloads and across tabs. Seed 9's first puzzle has Set 13 30 px too
// high.
import random
import test_tabs { BrowserTab, css }
import ./helpers { heading, open_shop, set_label, usual_seed }
import ./rules/puzzle { Puzzle, next_puzzle }

with test_tabs

fn progress(tab: BrowserTab) -> Text { tab.texts(css(".progress")).join("") }

fn position(tab: BrowserTab) -> List<Text> { tab.texts(css(".scorecard td"))[1..3] }

fn knobs(tab: BrowserTab) -> Text { tab.texts(css(".dial text")).join(" ") }

fn click_all(tab: BrowserTab, labels: [Str]) {
  for label in labels { tab.click(label) }
}

// Stores a scorecard as the page saved it before it kept a job, with every job spotted and
// seamless.
fn open_old_scorecard(jobs: Size) -> BrowserTab {
  line = `{"kind":"tilt","size":8,"was_noticed":true,"was_seamless":true}`
  tab = open_shop()
  tab.store(
    :local,
    "logbook",
    `{"jobs":[` + List.filled(jobs, line).join(",") + "]}",
    is_heard: false,
  )
  tab.reload()
  tab
}

test "a wrong pick and being shown the answer both outlast a reload, so the job isn't spotted" {
  set_time_limit(120s)
  tab = open_shop()
  tab.click("Set 1")
  tab.reload()
  expect tab.is_visible("Set 1, tested OK") and tab.has_text(css(".bench p"), "2 picks left.")
  tab.click("Show me which")
  tab.reload()
  expect heading(tab) == "It's the marked set"
  for _ in 0..3 { tab.click("Turn Vertical down") }
  tab.click("Melt the frames")
  expect heading(tab) == "Seamless!" and position(tab) == ["none yet", "0 of 1"]
}

test "a spot, a hint, the knobs and the verdict all outlast a reload" {
  set_time_limit(120s)
  tab = open_shop()
  click_all(tab, ["Set 13", "Hint", "Turn Vertical down", "Turn Zoom up"])
  tab.reload()
  expect heading(tab) == "Well spotted!" and knobs(tab) == "0 -1 +1 0 0"
  expect tab.has_text(css(".bench p"), "The manual says to turn Vertical,")

  tab.click("Melt the frames")
  for _ in 0..2 { tab.reload() }
  expect heading(tab) == "There's still a seam"
  expect tab.texts(css(".reading[aria-pressed=true] > *"))
    == ["Your repair", "20 px too high", "6.0% too large"]
  expect progress(tab) == "Day 1, job 1 of 12" and tab.count(css(".lamps [role=img]")) == 1
  expect position(tab) == ["30 px", "1 of 1"]
}

test "a day's certificate can be opened after a reload, and stays open until tomorrow" {
  set_time_limit(120s)
  tab = open_old_scorecard(11)
  click_all(tab, ["Show me which", "Melt the frames"])
  tab.reload()
  expect progress(tab) == "Day 1, job 12 of 12"
  tab.click("Close the shop")
  tab.reload()
  expect tab.texts(css(".certificate p"))
    == ["Today you spotted 11 of 12 faults at the first pick, and made 11 seamless repairs."]
  tab.click("Open up tomorrow")
  tab.reload()
  expect progress(tab) == "Day 2, job 1 of 12" and tab.count(css(".certificate")) == 0
}

// The presses of a day's last job, drawn at random, and the first press of the next day.
fn draw_presses(seed: Int, puzzle: Puzzle) -> List<Text> {
  var rng = random.new(seed)
  wrong = rng.sample(List.filled_by(12, i => set_label(puzzle, after: i + 1)), seed % 4)
  var presses = copy wrong
  if wrong.size < 3 {
    presses.push(if seed % 2 == 0 { set_label(puzzle) } else { "Show me which" })
  }

  tools = Knob.all.map(knob => "Turn {knob.label} {if rng.chance(0.5) { "up" } else { "down" }}")
  presses.extend(rng.sample(tools + ["Hint", "All to 0"], 3))
  presses + ["Melt the frames", "Close the shop", "Open up tomorrow", "Set {rng.between(1, 13)}"]
}

// All that a tab says, and where its first set or its marked set stands.
fn sight(tab: BrowserTab) -> (Text, Text?) {
  (tab.screen(), tab.attribute(css(".over:first-of-type"), "style"))
}

test "a job that's played across tabs and reloads goes just as it does in one tab that stays open" {
  set_time_limit(300s)
  seed = each(0..4)
  line = Job { kind: :tilt, size: 8, was_noticed: true, was_seamless: true }
  eleven = Logbook { jobs: List.filled(11, line) }
  alone = open_shop(book: eleven, browser: "another")
  tabs = [open_shop(book: eleven), open_shop()]
  for i, label in draw_presses(seed, next_puzzle(eleven, usual_seed)) {
    alone.click(label)
    tabs[i % 2].click(label)
    if (i + seed) % 3 == 0 { tabs[i % 2].reload() }
    for tab in tabs { expect sight(tab) == sight(alone) }
  }
}
