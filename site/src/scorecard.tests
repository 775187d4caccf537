import json
import test_tabs { BrowserTab, css, role, wait }
import ./helpers {
  click_all, first_puzzle, heading, lamps, open_shop, progress, repair, set_label, stored_text,
  usual_seed,
}
import ./rules/fixtures { eleven_jobs, spotless_book }
import ./rules/puzzle { next_puzzle }

with test_tabs

fn smallest(tab: BrowserTab) -> Text { tab.texts(css(".scorecard .gauge")).join(", ") }

const blank = "none yet, none yet, none yet, none yet"

test "a fault that's spotted goes on the scorecard, and stays until the player starts over" {
  tab = open_shop()
  tab.click(set_label(first_puzzle()))
  expect smallest(tab) == blank
  tab.double_click("Melt the frames")
  expect smallest(tab) == "30 px, none yet, none yet, none yet"
  expect progress(tab) == "Day 1, job 1 of 12"
  expect tab.name_of(css(".lamps [role=img]")) == "Job 1: 30 px, spotted, seam left"

  tab.reload()
  tab.click("Next job")
  tab.click("Start over")
  tab.press("escape")
  expect smallest(tab) == "30 px, none yet, none yet, none yet"
  expect progress(tab) == "Day 1, job 2 of 12"
  tab.click("Start over")
  tab.click("Wipe it")
  expect smallest(tab) == blank and progress(tab) == "Day 1, job 1 of 12"
}

test "a second pick doesn't count as noticing, and the next job starts afresh" {
  (tab, puzzle) = (open_shop(), first_puzzle())
  tab.click(set_label(puzzle, after: 1))
  tab.click(set_label(puzzle))
  tab.click("Hint")
  repair(tab, puzzle)
  tab.click("Melt the frames")
  expect smallest(tab) == blank
  expect tab.name_of(css(".lamps [role=img]")) == "Job 1: 30 px, missed, seamless"

  tab.click(css(".reading[aria-pressed=false]"))
  tab.click("Next job")
  expect progress(tab) == "Day 1, job 2 of 12" and tab.count(css(".sticker")) == 0
  tab.click("Show me which")
  expect tab.count(css(".lit")) == 0 and tab.count(css(".turned")) == 0
  tab.click("Melt the frames")
  expect tab.texts(css(".reading[aria-pressed=true] small")) == ["Your repair"]
}

test "each kind shows its smallest noticed fault, which needn't be its first or its latest" {
  var jobs = List<Job>()
  for (kind, least) in [(Kind.position, 3), (:scale, 4), (:tilt, 6), (:timing, 8)] {
    for (size, was_noticed) in [(30, true), (least, true), (2, false), (12, true)] {
      jobs.push(Job { kind, size, was_noticed, was_seamless: size != least })
    }
  }

  tab = open_shop()
  tab.store(:local, "logbook", json.encode(Logbook { jobs }))
  expect smallest(tab) == "3 px, 2.4%, 2.4°, 200 ms"
  expect tab.texts(css(".rank")) == ["Master of the vertical hold"]
}

test "each job is saved once, as it went, and the next is dealt from the logbook so far" {
  set_time_limit(120s)
  tab = open_shop()
  var book = Logbook {}
  for number in 0..5 {
    puzzle = next_puzzle(book, usual_seed)
    (was_noticed, was_seamless) = (number != 2, number == 1 or number == 2)
    if not was_noticed { tab.click(set_label(puzzle, after: 1)) }
    tab.click(set_label(puzzle))
    repair(tab, puzzle, short: if was_seamless { 0 } else { 1 })
    tab.click("Melt the frames")
    (kind, size) = (puzzle.fault.knob.kind, puzzle.fault.size())
    book.jobs.push(Job { kind, size, was_noticed, was_seamless })
    expect json.try_decode<Logbook>(stored_text(tab)) == some(book)
    tab.click("Next job")
  }

  // The fifth job is of a kind that has come up before, so it's no longer at the first size.
  expect book.jobs[4].size != 30
}

test "a logbook that can't be read starts a blank scorecard, and isn't thrown away" {
  text = each("\{", `{"jobs":[{"kind":"tilt","size":0,"was_noticed":true,"was_seamless":true}]}`)
  tab = open_shop()
  tab.store(:local, "logbook", text)
  tab.reload()
  expect smallest(tab) == blank
  tab.click(set_label(first_puzzle()))
  tab.click("Melt the frames")
  expect smallest(tab) == "30 px, none yet, none yet, none yet"
  expect tab.stored(:local, "logbook.unread") == some(text)
}

test "the twelfth job ends a day, whose certificate counts only that day's jobs" {
  yesterday = spotless_book(12).jobs
  spotted = List.filled(4, Job { kind: :timing, size: 16, was_noticed: true, was_seamless: false })
  missed = List.filled(7, Job { kind: :timing, size: 4, was_noticed: false, was_seamless: true })
  tab = open_shop()
  tab.store(:local, "logbook", json.encode(Logbook { jobs: yesterday + spotted + missed }))
  tab.click("Show me which")
  tab.click("Melt the frames")
  expect progress(tab) == "Day 2, job 12 of 12"

  tab.click("Close the shop")
  expect tab.texts(css(".certificate h2")) == ["Aerial wiggler"]
  expect tab.texts(css(".certificate p"))
    == ["Today you spotted 4 of 12 faults at the first pick, and made 7 seamless repairs."]
  expect tab.texts(css(".certificate td")).join("|")
    == "Position|none yet|0 of 0|Scale|none yet|0 of 1|Tilt|3.2°|12 of 12|Timing|400 ms|4 of 11"
  tab.click("Open up tomorrow")
  expect progress(tab) == "Day 3, job 1 of 12" and heading(tab) == "Which set is wrong?"
}

test "two tabs share the logbook, and one carries on after the other wipes it" {
  set_time_limit(120s)
  (first, second) = (open_shop(), open_shop())
  click_all(first, ["Show me which", "Melt the frames", "Next job"])
  click_all(second, ["Show me which", "Melt the frames"])
  expect lamps(first) == 2
  second.click("Start over")
  second.click("Wipe it")
  first.click("Set 13")
  expect progress(first) == "Day 1, job 1 of 12" and heading(first) == "Well spotted!"
}

test "a certificate is open in every tab, until one of them starts on the next day" {
  set_time_limit(120s)
  (first, second) = (open_shop(book: eleven_jobs), open_shop())
  click_all(first, ["Show me which", "Melt the frames", "Close the shop"])
  expect second.texts(css(".certificate p"))
    == ["Today you spotted 11 of 12 faults at the first pick, and made 11 seamless repairs."]
  second.press("escape")
  expect progress(first) == "Day 2, job 1 of 12" and first.count(css(".certificate")) == 0
}

// The nth job is spotted if it's on day 1, and so no other day has the same certificate.
fn book_of(size: Size) -> Logbook {
  Logbook {
    jobs: List.filled_by(size, n => {
      Job { kind: :tilt, size: 8, was_noticed: n < 12, was_seamless: false }
    }),
  }
}

// A tab that's been open since before jobs were kept saves a logbook in this way.
test "a logbook that another tab saves with no job in hand gets its next job, on the right day" {
  set_time_limit(120s)
  tab = open_shop(book: book_of(11))
  click_all(tab, ["Show me which", "Melt the frames", "Close the shop"])
  expect tab.count(css(".certificate .noticed")) == 11
  for size in reverse 0..=25 {
    tab.store(:local, "logbook", json.encode(book_of(size)))
    expect progress(tab) == "Day {size / 12 + 1}, job {size % 12 + 1} of 12"
    expect lamps(tab) == size % 12
    expect tab.count(css(".lamps .noticed")) == (if size < 12 { size } else { 0 })
    expect heading(tab) == "Which set is wrong?" and tab.count(css(".certificate")) == 0
  }
}

test "the keyboard can bring up a lamp's tip, which alone gives that job's size" {
  tab = open_shop(book: book_of(1))
  tab.press_in("Show me which", "tab")
  wait(1s)
  expect tab.texts(role(:tooltip)) == ["Job 1: 3.2°, spotted, seam left"]
}

test "on every screen, Tab reaches each tip that a mouse could" {
  set_time_limit(120s)
  tab = open_shop(book: book_of(11))
  for step in ["Mute", "Show me which", "Melt the frames", "Close the shop"] {
    tab.click(step)
    tips = if step == "Close the shop" { "dialog [data-tip]" } else { "[data-tip]" }
    var shown = Set<Text>()
    for _ in 0..35 {
      tab.press("tab")
      if tab.count(css("{tips}:focus")) == 0 { continue }
      wait(400ms)
      for tip in tab.texts(role(:tooltip)) { shown.add(tip) }
    }

    expect shown.size == tab.count(css(tips)) and shown.size > 0
  }
}

test "on a phone that's held sideways, the certificate opens with its rank in sight" {
  tab = open_shop(book: book_of(11))
  tab.resize(667, 375)
  click_all(tab, ["Show me which", "Melt the frames", "Close the shop"])
  wait(1s)
  expect tab.bounding_box(css(".certificate h2")).y >= tab.bounding_box(css("dialog")).y
}

test "the rank changes at just these edges" {
  set_time_limit(120s)
  tab = open_shop()

  // Each row has the smallest sizes noticed, a kind at a time, and how the last of them reads.
  for (grains, reading, title) in [
    ([12][..], "12 px", "Window shopper"),
    ([8][..], "8 px", "Aerial wiggler"),
    ([2, 20][..], "12.0%", "Aerial wiggler"),
    ([2, 16][..], "9.6%", "Bench apprentice"),
    ([2, 2, 40][..], "16.0°", "Bench apprentice"),
    ([2, 2, 30][..], "12.0°", "Service engineer"),
    ([2, 2, 3][..], "1.2°", "Service engineer"),
    ([2, 2, 2][..], "0.8°", "Master of the vertical hold"),
    ([2, 2, 2, 12][..], "300 ms", "Master of the vertical hold"),
    ([2, 2, 2, 8][..], "200 ms", "Human test card"),
  ] {
    jobs = List.filled_by(grains.size, i => {
      Job { kind: Kind.all[i], size: grains[i], was_noticed: true, was_seamless: true }
    })

    tab.store(:local, "logbook", json.encode(Logbook { jobs }))
    expect tab.texts(css(".scorecard .gauge"))[grains.size - 1] == reading
    expect tab.texts(css(".rank")) == [title]
  }
}
