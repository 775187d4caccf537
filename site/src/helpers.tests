import json
import test_tabs { BrowserTab, css, open_blank_tab }
import ./channels/channel { Channel }
import ./rules/evidence { witnesses }
import ./rules/fault { Kind, Knob }
import ./rules/logbook { Job, Logbook }
import ./rules/puzzle { Puzzle, next_puzzle }

// Given the seed, a test can deal the same puzzle as the page, and so know the answer.
pub const usual_seed = 9

pub fn first_puzzle() -> Puzzle { next_puzzle(Logbook {}, usual_seed) }

// A logbook and a seed from which the page deals this knob's fault on this channel, to a player who
// has noticed `wins` faults of its kind.
pub fn job_on(channel: Channel, knob: Knob, wins: Size = 0) -> (Logbook, Int, Puzzle) {
  others = Kind.all.filter(kind => kind != knob.kind)
  book = Logbook {
    jobs: List.filled_by(4 * (wins + 1) + Int(channel), i => {
      kind = if i < wins { knob.kind } else { others[i % 3] }
      Job { kind, size: 30, was_noticed: true, was_seamless: true }
    }),
  }

  var seed = Int(channel) * 100 + Int(knob) * 20
  loop {
    puzzle = next_puzzle(book, seed)
    if puzzle.fault.knob == knob { return (book, seed, puzzle) }
    seed += 1
  }
}

pub fn witnesses_at(puzzle: Puzzle, seconds: F64) -> Int {
  witnesses(puzzle.placement(), seconds).size
}

// For someone who prefers stillness, the film waits on its first picture.
pub fn open_shop(
  is_still: Bool = true,
  seed: Int? = usual_seed,
  book: Logbook? = none,
  browser: Str = "tab",
) -> BrowserTab {
  tab = open_blank_tab(browser: browser)
  if book is some(saved) { tab.store(:local, "logbook", json.encode(saved)) }
  tab.set_frame_rate(5)
  tab.set_reduced_motion(is_still)
  tab.visit(seed.map(number => "/?seed={number}") else "/")
  tab
}

// Opens the page with nothing saved and no room to save, and dismisses the warning about that.
pub fn open_with_full_storage() -> BrowserTab {
  tab = open_shop()
  tab.store(:local, "logbook", none, is_heard: false)
  tab.set_storage_full(true)
  tab.reload()
  tab.click("Dismiss")
  tab
}

// The label of the faulty set, or of one that comes `after` it.
pub fn set_label(puzzle: Puzzle, after: Int = 0) -> Text {
  "Set {(puzzle.culprit + after) % puzzle.sets.size + 1}"
}

pub fn heading(tab: BrowserTab) -> Text { tab.texts(css(".bench h2")).join("|") }

// Clicks the faulty knob toward its cure, and stops `short` clicks before it.
pub fn repair(tab: BrowserTab, puzzle: Puzzle, short: Int = 0) {
  fault = puzzle.fault
  for _ in short..fault.clicks.abs() {
    tab.click("Turn {fault.knob.label} {if fault.clicks > 0 { "down" } else { "up" }}")
  }
}

// The labels of the switches that are offered, with a star on each that's on.
pub fn switches(tab: BrowserTab) -> List<Text> {
  tab.texts(css(".switch")).map(label => if tab.is_checked(label) { "{label}*" } else { label })
}

pub fn chalk_words(tab: BrowserTab) -> Text { tab.texts(css(".chalk [role=status]")).join("") }

pub fn film_time(tab: BrowserTab) -> Text { tab.texts(css(".stepper [role=status]")).join("") }

pub fn step_on(tab: BrowserTab, times: Int) {
  for _ in 0..times { tab.click("Step on") }
}

pub fn progress(tab: BrowserTab) -> Text { tab.texts(css(".progress")).join("") }

pub fn knobs(tab: BrowserTab) -> Text { tab.texts(css(".dial text")).join(" ") }

pub fn lit_knobs(tab: BrowserTab) -> List<Text> { tab.texts(css(".lit .name")) }

pub fn lamps(tab: BrowserTab) -> Int { tab.count(css(".lamps [role=img]")) }

pub fn stored_text(tab: BrowserTab) -> Text { tab.stored(:local, "logbook") else "" }

// Whether the sets' buttons stand where this puzzle's cabinets do.
pub fn has_heap_of(tab: BrowserTab, puzzle: Puzzle) -> Bool {
  frame = tab.bounding_box(css("canvas"))
  lefts = tab.bounding_boxes(css(".set")).map(box => (box.x - frame.x) * 1080.0 / frame.width)
  for i, set in puzzle.sets {
    if not lefts[i].is_near(set.cabinet.left, 1.0) { return false }
  }

  true
}

pub fn click_all(tab: BrowserTab, labels: [Str]) {
  for label in labels { tab.click(label) }
}
